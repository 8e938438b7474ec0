// Draws the six children on the cloth. hand.stet moves them with a finger or a mouse.
import ../art/layout { Point, seat_corner, seat_height, seat_width }
import ../game
import ../presses
import ../rules/seating { Chair, Seat }
import ./hand { Carried, Hand }
import ./portrait { Portrait }
import ./pinned { Pinned }

pub view Seats() {
  // The elements keep one order whoever sits where, so that a child glides and keeps the focus.
  live by_height = seating.seats.sorted_by(seat => game.week.chairs[seat].child.height)

  <Hand>
    for seat in @by_height key game.week.chairs[seat].child.name {
      chair = game.week.chairs[seat]
      is_carried = hand.carried?.seat == seat
      corner = corner_of(seat, hand.carried)
      <Pinned
        class="seat"
        class.absent={chair.is_absent}
        class.on-left={seat >= seating.seat_count / 2}
        class.carried={is_carried}
        class.hinted={game.hinted?.from == seat or game.hinted?.to == seat}
        class.target={hand.target == seat and not is_carried and not chair.is_absent}
        x={corner.x}
        y={corner.y}
        width={seat_width}
        height={seat_height}
      >
        <button
          class="plain"
          aria-label="{chair.child.name}, seat {seat + 1}{if chair.is_absent { ", unpicked" } else { "" }}"
          aria-describedby="habit-{seat}"
          aria-pressed={game.held == seat}
          disabled={game.is_playing}
          on.pointerdown={hand.begin(seat, event)}
          on.click={if presses.is_by_key(event.click_count) { game.pick(seat) }}
        >
          <Portrait child={chair.child} seat={seat} unpicked={game.unpicked(seat)}/>
          <span class="age">"aged {chair.child.age()}"</span>
          <span class="habit" id="habit-{seat}">{chair.child.habit.words}</span>
          if game.hinted?.from == seat { <span class="mark">"move {chair.child.name}"</span> }
          if game.hinted?.to == seat { <span class="mark">"to seat {seat + 1}"</span> }
        </button>
      </Pinned>
    }
  </Hand>
}

fn corner_of(seat: Seat, carried: Carried?) -> Point {
  if carried is some(child) and child.seat == seat {
    return Point { x: child.at.x - F64(seat_width / 2), y: child.at.y - F64(seat_height / 2) }
  }

  (x, y) = seat_corner(seat)
  Point { x: F64(x), y: F64(y) }
}
