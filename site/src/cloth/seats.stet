// The six children on the cloth.
import ../art/children { portrait }
import ../art/layout { seat_corner, seat_height, seat_width }
import ../game
import ../rules/seating { Chair, Seat }
import ./needlework { Stitches }
import ./pinned { Pinned }

pub view Seats() {
  for seat in seating.seats {
    <SeatedChild seat={seat} chair={game.week.chairs[seat]}/>
  }
}

view SeatedChild(seat: Seat, chair: Chair) {
  (x, y) = seat_corner(seat)

  <Pinned class="seat" x={F64(x)} y={F64(y)} width={seat_width} height={seat_height}>
    <svg viewBox="0 0 {seat_width} {seat_height}" aria-hidden="true">
      <Stitches sewn={portrait(game.sampler, chair.child)}/>
    </svg>
    <span class="habit">{chair.child.habit.words}</span>
  </Pinned>
}
