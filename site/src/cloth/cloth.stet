// The sampler, as a stack of layers.
import ../game
import ./linen { Linen }
import ./plates { Plates, Price }
import ./seats { Seats }

pub view Cloth() {
  <section class="cloth" aria-label="The cloth">
    <Linen/>
    <Price menu={game.week.lunch().first.menu}/>
    <Seats/>
    <Plates now={game.week.lunch().first}/>
  </section>
}
