// Everything beside the cloth.
import widgets/tabs
import widgets/tooltips
import ../drawer
import ../game
import ../rules/samplers { Sampler }
import ../rules/seating { seat_count }
import ./calendar { Calendar }
import ./today { Today }
import ./turns { Turns }

pub view Panel() {
  <aside>
    <h1>"Whoever Gets the Pudding"</h1>
    <tabs.Tabs
      id="tables"
      class="tables"
      aria-label="Tables"
      items={Sampler.all}
      selected={game.sampler}
      on.select={game.open(value)}
    >
      view label(sampler) { <TableName sampler={sampler}/> }
    </tabs.Tabs>
    <tabs.Panel id="tables" class="table">
      <Today/>
      <Turns/>
      <Calendar/>
    </tabs.Panel>
    <tooltips.Tooltips/>
  </aside>
}

view TableName(sampler: Sampler) {
  live left = seat_count - drawer.week_at(sampler).day()

  <span>{sampler.title}</span>
  <small>
    if @left == 0 { "emptied" } else { "{@left} left" }
  </small>
}
