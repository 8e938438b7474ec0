// The sampler, as a stack of layers.
import ./linen { Linen }

pub view Cloth() {
  <section class="cloth" aria-label="The cloth">
    <Linen/>
  </section>
}
