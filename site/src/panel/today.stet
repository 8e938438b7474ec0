// Today's goal, the buttons that run a lunch, and a line about what's happening.
import ../game
import ../picnic_drawer
import ../presses
import ../rules/food { Pudding }
import ../rules/progress { next_venue }
import ../rules/venue { Venue }
import ../story
import ./warnings { PicnicsWarning }

fn narration() -> Text {
  if game.remark is some(remark) { return remark }
  if game.held is some(seat) {
    return "Who should {game.week.chairs[seat].child.name} change places with?"
  }

  if game.current_turn is some(turn) { return story.of_turn(turn) }
  if game.stage == :arranging { return story.of_morning(game.week, game.venue.motto()) }
  eater = game.lunch.eater else return story.of_failure(game.lunch)
  child = game.morning.chairs[eater].child
  match game.stage {
    :smiling => "{child.name} gets the {game.lunch.first.menu.pudding.label}, and smiles."
    :unpicking => "{child.name} may be excused."
    else => "{child.name} has had pudding. The empty place still {child.habit.words}."
  }
}

// The main button does whatever comes next.
type Step = ring | skip | next_day | next_table(Venue)

fn next_step() -> Step {
  if game.is_playing { return :skip }
  if game.is_day_done { return :next_day }
  if game.week.is_emptied() and next_venue(game.venue, picnic_drawer.progress) is some(next) {
    return :next_table(next)
  }

  :ring
}

fn Step.label(self) -> Text {
  match self {
    :ring => "Ring the bell"
    :skip => "Skip ahead"
    :next_day => "On to {story.day_names[game.week.day()]}"
    :next_table(_) => "Next table"
  }
}

fn go_on() {
  match next_step() {
    :ring => game.ring()
    :skip => game.skip_ahead()
    :next_day => game.lay_table()
    :next_table(next) => game.open(next)
  }
}

pub view Today() {
  menu = game.lunch.first.menu

  <section aria-label="Today’s lunch">
    <p class="goal">
      <b>"{story.day_names[game.morning.day()]}. "</b>
      if game.morning.is_emptied() {
        "There is nobody left to seat. Lunch has been laid all the same, and the bell on the cloth still rings."
      } else {
        "The seventh place gives up its {menu.pudding.label}{temptation(menu.pudding)} only when offered the {menu.price.label} sandwich."
      }
    </p>
    <div class="buttons">
      <button class="primary" on.click={go_on()}>{next_step().label()}</button>
      <button disabled={not game.has_children_to_seat} on.click={game.hint()}>"Hint"</button>
      <button disabled={not game.has_children_to_seat} on.click={game.send_to_own_seats()}>
        "Own seats"
      </button>
      <TakeBack/>
    </div>
    <p class="narration" role="status">{narration()}</p>
    <PicnicsWarning/>
  </section>
}

view TakeBack() {
  live guard =
    presses.repeat_guard(on.press: if game.latest_day is some(day) { game.take_back(day) })

  <button
    data-takes-back=""
    disabled={game.latest_day is none}
    on.click={@guard.hear(event)}
    on.blur={@guard.forget()}
  >
    "Take back"
  </button>
}

// What a habit might notice about a pudding, where its name doesn't say.
fn temptation(pudding: Pudding) -> Str {
  match pudding.shape {
    :crusted => " (which has a crust)"
    :triangle => " (a triangle)"
    :round => ""
  }
}
