// Today's goal, the buttons that run a lunch, and a line about what's happening.
import ../game
import ../rules/food { Pudding }
import ../story

fn narration() -> Text {
  if game.remark is some(remark) { return remark }
  if game.held is some(seat) {
    return "Who should {game.week.chairs[seat].child.name} change places with?"
  }

  if game.current_turn is some(turn) { return story.of_turn(turn) }
  if game.stage == :over { return story.of_failure(game.lunch) }
  "Drag a child to another seat, or press two to swap them. Then ring the bell."
}

pub view Today() {
  menu = game.lunch.first.menu

  <section aria-label="Today’s lunch">
    <p class="goal">
      <b>"{story.day_names[game.week.day()]}. "</b>
      "The seventh place gives up its {menu.pudding.label}{temptation(menu.pudding)} only when offered the {menu.price.label} sandwich."
    </p>
    <div class="buttons">
      <button
        class="primary"
        on.click={if game.is_playing { game.skip_ahead() } else { game.ring() }}
      >
        if game.is_playing { "Skip ahead" } else { "Ring the bell" }
      </button>
    </div>
    <p class="narration" role="status">{narration()}</p>
  </section>
}

// What a habit might notice about a pudding, where its name doesn't say.
fn temptation(pudding: Pudding) -> Str {
  match pudding.shape {
    :crusted => " (which has a crust)"
    :triangle => " (a triangle)"
    :round => ""
  }
}
