// The week's six lunches. Pressing one that has been served takes it back, so presses.stet
// guards what's marked `data-takes-back`.
import widgets/dialog
import ../art/dishes { dish }
import ../cloth/needlework { Patch }
import ../game
import ../story { day_names }

pub view Calendar() {
  <ol class="calendar" aria-label="The week" tabindex="-1">
    for day, menu in game.week.menus key day {
      <li class.today={day == game.morning.day()}>
        if game.week.served.get(day) is some(served) {
          <button
            class="plain day"
            data-takes-back=""
            aria-label="Take back {day_names[day]}"
            data-tip="Take back {day_names[day]}"
            on.click={await ask_to_take_back(day)}
          >
            <small>{day_names[day][..3]}</small>
            <i>{served.child().name}</i>
          </button>
        } else {
          <div class="day" tabindex="0" data-tip="{menu.pudding.label}, for {menu.price.label}">
            <small>{day_names[day][..3]}</small>
            <Patch class="patch" sewn={dish(:pudding(menu.pudding))}/>
            <small class="fare"><b>{menu.pudding.label}</b>" for {menu.price.label}"</small>
          </div>
        }
      </li>
    }
  </ol>
  <div class="question" data-takes-back=""><dialog.ConfirmDialog/></div>
}

// Lunch goes on behind the question, here or in another tab, so it may have to be asked again.
fn ask_to_take_back(day: Size) {
  var agreed = 0
  loop {
    later = game.week.day() - day - 1
    if later <= agreed { break }
    detail = "That also takes back the {later.with_noun("lunch", "lunches")} after it."
    is_sure =
      await dialog.confirm("Go back to {day_names[day]}?", detail: detail, accept: "Go back")
    if not is_sure { return }
    agreed = later
  }

  game.take_back(day)
}
