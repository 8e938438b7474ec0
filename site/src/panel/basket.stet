// All the picnics, to choose from. They're one stop for Tab, and the arrows move among them.
import page
import widgets/dialog
import widgets/list_keys
import ../game
import ../picnic_drawer
import ../rules/picnics { Picnic, picnic_count }
import ../rules/progress { Progress }

pub view Basket(on.close) {
  // The picnic that Tab comes to.
  var current: Picnic = if game.venue is :picnic(open) { open } else { 1 }

  fn choose(picnic: Picnic) {
    game.open(:picnic(picnic))
    on.close()
  }

  fn move(press: KeyEvent) {
    next = picnic_after(press.key, @current) else return
    press.prevent_default()
    @current = next
    Window.focus("picnic-{next}")
  }

  <dialog.Dialog class="basket" aria-label="The basket" on.close={on.close()}>
    <header>
      <hgroup>
        <h2>"The basket"</h2>
        <p>"The higher the number, the harder the picnic."</p>
      </hgroup>
      <button on.click={on.close()}>"Close"</button>
    </header>
    <div class="all" role="toolbar" aria-label="Picnics" on.keydown={move(event)}>
      for picnic in picnics.all() {
        reached = picnic_drawer.progress[picnic - 1]
        <button
          id="picnic-{picnic}"
          class="plain"
          class.begun={reached is :left(_)}
          class.emptied={reached == :emptied}
          aria-label="Picnic {picnic}, {words_for(reached)}"
          aria-current={if game.venue == :picnic(picnic) { "true" }}
          tabindex={if picnic == @current { 0 } else { -1 }}
          autofocus={picnic == @current}
          on.focus={@current = picnic}
          on.click={choose(picnic)}
        >
          <b>"{picnic}"</b>
          <small>{words_for(reached)}</small>
        </button>
      }
    </div>
  </dialog.Dialog>
}

fn words_for(reached: Progress) -> Text {
  match reached {
    :untouched => "untouched"
    :left(children) => "{children} left"
    :emptied => "emptied"
  }
}

// This is none if the key moves nowhere.
fn picnic_after(key: Str, current: Picnic) -> Picnic? {
  match key {
    "ArrowUp" => Picnic.of(current - row_size())
    "ArrowDown" => Picnic.of(current + row_size())
    else => {
      // A column has Page Up and Page Down.
      move = try (list_keys.move_for(key, :row) else list_keys.move_for(key, :column))
      Picnic(1 + try list_keys.item_after(move, current - 1, picnic_count, :stop, _ => true))
    }
  }
}

// The style sheet chooses this by the window's width.
fn row_size() -> Int {
  top = page.rect("#picnic-1")?.y
  picnics.all().find_where(picnic => page.rect("#picnic-{picnic}")?.y != top) else picnic_count
}
