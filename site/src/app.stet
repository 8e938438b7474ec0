import ./cloth/cloth { Cloth }
import ./game
import ./panel/panel { Panel }

view Page() {
  <main class="room dark" on.keydown.escape={game.put_down()}>
    <Cloth/>
    <Panel/>
  </main>
}
