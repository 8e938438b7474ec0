// The threads that the food has pulled, and the numbered buttons that show whose turn it is.
import ../art/dishes { thread_of }
import ../art/layout { cloth_height, cloth_width }
import ../art/threads { Journey, journeys }
import ../game
import ../rules/seating { Seat }

pub view Trails() {
  <svg class="layer" viewBox="0 0 {cloth_width} {cloth_height}" aria-hidden="true">
    for index, turn in game.lunch.turns key index {
      if index < game.turns_done or game.stage == :trading(index) {
        for journey in journeys(turn) key journey.from {
          <Thread journey={journey} turn_index={index}/>
        }
      }
    }
    for seat in seating.seats { <SeatNumber seat={seat}/> }
  </svg>
}

view Thread(journey: Journey, turn_index: Size) {
  live share = if game.stage == :trading(turn_index) {
    threads.traveled(game.progress)
  } else {
    1.0
  }

  live path = threads.curve_between(journey.from, journey.to, turn_index).first_part(@share).path()

  <g class="thread" class.earlier={game.turn_index is some(now) and turn_index < now}>
    <path class="shadow" d={@path}/>
    <path class="floss" d={@path} stroke={thread_of(journey.served).color}/>
    <path class="twist" d={@path}/>
  </g>
}

view SeatNumber(seat: Seat) {
  at = layout.round_table(F64(seat), layout.table_radius + 0.5)

  <g
    class="seat-number"
    class.current={game.current_turn?.seat == seat}
    transform="translate({at.x} {at.y})"
  >
    <circle r="3"/>
    <text y="1.35">"{seat + 1}"</text>
  </g>
}
