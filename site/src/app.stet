import ./cloth/cloth { Cloth }
import ./panel/panel { Panel }

view Page() {
  <main class="room dark">
    <Cloth/>
    <Panel/>
  </main>
}
