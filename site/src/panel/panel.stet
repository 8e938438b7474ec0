// Everything beside the cloth.
import widgets/tabs
import widgets/tooltips
import ../drawer
import ../game
import ../music_box
import ../picnic_drawer
import ../rules/samplers { Sampler }
import ../rules/seating { seat_count }
import ../rules/venue { Venue }
import ./basket { Basket }
import ./calendar { Calendar }
import ./manners { Manners }
import ./today { Today }
import ./turns { Turns }

pub view Panel() {
  var shows_manners = false

  <aside>
    <header>
      <h1>"Whoever Gets the Pudding"</h1>
      <p>"Seat the children so that their swaps deliver it."</p>
    </header>
    <div class="choices">
      <tabs.Tabs
        id="tables"
        class="tables"
        aria-label="Tables"
        items={Sampler.all.map(sampler => Venue.sampler(sampler))}
        selected={game.venue}
        on.select={game.open(value)}
      >
        view label(at) {
          if at is :sampler(sampler) { <TableName sampler={sampler}/> }
        }
      </tabs.Tabs>
      <PicnicsButton/>
    </div>
    <tabs.Panel id="tables" class="table">
      <Today/>
      <Turns/>
      <Calendar/>
    </tabs.Panel>
    <footer>
      <button class="link" on.click={@shows_manners = true}>"How to play"</button>
      <label>
        <input
          type="checkbox"
          role="switch"
          checked={music_box.is_on}
          on.change={music_box.set_on(checked)}
        />
        "Sound"
      </label>
    </footer>
    if @shows_manners { <Manners on.close={@shows_manners = false}/> }
    <tooltips.Tooltips/>
  </aside>
}

view TableName(sampler: Sampler) {
  live left = seat_count - drawer.week_at(:sampler(sampler)).day()

  <span>{sampler.title}</span>
  <small>
    if @left == 0 { "emptied" } else { "{@left} left" }
  </small>
}

// It isn't a sixth tab, since it leads to the basket even while a picnic is open.
view PicnicsButton() {
  var shows_basket = false

  <button
    class="plain picnics"
    aria-haspopup="dialog"
    aria-current={if game.venue is :picnic(_) { "true" }}
    on.click={@shows_basket = true}
  >
    <span>"Picnics"</span>
    <small>"{picnic_drawer.progress.count(reached => reached == :emptied)} emptied"</small>
  </button>
  if @shows_basket { <Basket on.close={@shows_basket = false}/> }
}
