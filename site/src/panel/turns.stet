// The order of turns, with what each seat holds at the start and after each of its turns.
import ../art/dishes { dish }
import ../cloth/needlework { Patch }
import ../game
import ../rules/lunch { round_count }
import ../rules/seating { Seat, seat_count }
import ../story
import ./manners { small_print }

pub view Turns() {
  <section aria-labelledby="turns">
    <header>
      <h2 id="turns">"Turns go left (clockwise), twice round"</h2>
      <span aria-hidden="true">"start"</span>
      <span aria-hidden="true">"1st"</span>
      <span aria-hidden="true">"2nd"</span>
    </header>
    <ol class="turns">
      for seat in seating.seats { <Row seat={seat}/> }
    </ol>
  </section>
}

view Row(seat: Seat) {
  child = game.week.chairs[seat].child
  brought = game.lunch.first.plates[seat]

  <li class.absent={game.unpicked(seat) == 1.0}>
    <span class="ordinal">"{seat + 1}"</span>
    <span class="who" data-tip={small_print(child.habit)}>
      <b>{child.name}</b>", {child.age()}, "<i>{child.habit.words}</i>
      <small aria-hidden="true">"brings {brought.label()}"</small>
    </span>
    <span
      class="turn brought"
      role="img"
      tabindex="0"
      aria-label="brings {brought.label()}"
      data-tip={brought.label()}
    >
      <Patch class="patch" sewn={dish(brought)}/>
    </span>
    for round in 0..round_count { <TurnButton index={round * seat_count + seat}/> }
  </li>
}

view TurnButton(index: Size) {
  is_current = game.turn_index == index

  if index < game.turns_seen and game.lunch.turns.get(index) is some(turn) {
    <button
      class="plain turn"
      class.idle={turn.outcome is not :swapped(_)}
      class.current={is_current}
      aria-label="Turn {index + 1}"
      data-tip={story.of_turn(turn)}
      disabled={game.is_playing}
      on.click={game.look_back(index)}
    >
      <Patch class="patch" sewn={dish(turn.after.plates[turn.seat])}/>
    </button>
  } else {
    <span class="turn" class.current={is_current}></span>
  }
}
