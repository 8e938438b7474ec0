// The sampler, as a stack of layers.
import ../art/scenery
import ../art/stitches { charted }
import ../game
import ./border { Motto }
import ./linen { Linen, PicnicNumber }
import ./needlework { Patch }
import ./pinned { Pinned }
import ./plates { Plates, Price }
import ./seats { Seats }
import ./trails { Trails }

pub view Cloth() {
  live is_picnic = game.venue is :picnic(_)

  <section class="cloth" class.picnic={@is_picnic} aria-label="The cloth">
    <Linen is_picnic={@is_picnic}/>
    if game.venue is :picnic(picnic) { <PicnicNumber picnic={picnic}/> }
    <Motto/>
    <Price menu={game.lunch.first.menu}/>
    <Trails/>
    <Seats/>
    <Plates/>
    <Bell/>
  </section>
}

view Bell() {
  <Pinned x={92.0} y={134.0} width={12} height={11}>
    <button
      class="plain bell"
      class.ringing={game.stage == :trading(0)}
      aria-label="The stitched bell"
      disabled={game.is_playing or game.is_day_done}
      on.click={game.ring()}
    >
      <Patch sewn={charted(scenery.bell)}/>
    </button>
  </Pinned>
}
