// Everything beside the cloth.
import ./today { Today }

pub view Panel() {
  <aside>
    <h1>"Whoever Gets the Pudding"</h1>
    <Today/>
  </aside>
}
