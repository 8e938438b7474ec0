import ./cloth/cloth { Cloth }

view Page() {
  <main class="room dark">
    <Cloth/>
    <aside><h1>"Whoever Gets the Pudding"</h1></aside>
  </main>
}
