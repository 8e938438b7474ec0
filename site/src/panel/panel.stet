// Everything beside the cloth.
import widgets/tooltips
import ./calendar { Calendar }
import ./today { Today }
import ./turns { Turns }

pub view Panel() {
  <aside>
    <h1>"Whoever Gets the Pudding"</h1>
    <Today/>
    <Turns/>
    <Calendar/>
    <tooltips.Tooltips/>
  </aside>
}
