// The sampler, as a stack of layers.
import ./linen { Linen }
import ./seats { Seats }

pub view Cloth() {
  <section class="cloth" aria-label="The cloth">
    <Linen/>
    <Seats/>
  </section>
}
