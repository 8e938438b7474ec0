import ./cloth/cloth { Cloth }
import ./drawer
import ./game
import ./panel/panel { Panel }
import ./panel/warnings { TablesWarning }
import ./picnic_drawer
import ./presses
import ./rules/sitting { Sitting }
import ./sampler_drawer
import ./speaker { BrowserSpeaker, Speaker }

with Speaker = BrowserSpeaker {}

// Nothing rings the bell or saves a week behind the game's back.
claim never uses Sitting.ring except [game.ring]
claim never uses drawer.keep except [game.save]
claim never uses sampler_drawer.keep except [drawer.keep]
claim never uses picnic_drawer.keep except [drawer.keep]

view Page() {
  <main class="room dark" on.mount={presses.drop_strays()} on.keydown.escape={game.put_down()}>
    <Cloth/>
    <Panel/>
    <TablesWarning/>
  </main>
}
