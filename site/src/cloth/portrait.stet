// One child: whole, being unpicked, or gone.
import ../art/children { dress_of, emblem_on, name_of, portrait, smile_of, unpicking_order }
import ../art/layout { seat_height, seat_width }
import ../art/stitches { needle_holes }
import ../game
import ../rules/seating { Child, Seat }
import ./needlework { Needle, Stitches }

// `unpicked` is none for a child who hasn't had pudding, and then goes from 0 to 1.
pub view Portrait(child: Child, seat: Seat, unpicked: F64?) {
  <svg viewBox="0 0 {seat_width} {seat_height}" aria-hidden="true">
    if unpicked is some(share) {
      <Unpicking child={child} seat={seat} share={share}/>
    } else {
      <Stitches sewn={portrait(game.venue, child, seat)}/>
    }
  </svg>
}

view Unpicking(child: Child, seat: Seat, share: F64) {
  live order = unpicking_order(game.venue, child, seat)
  live gone = (share * F64(@order.size)).to_int_clamped(0, @order.size)
  live holes = needle_holes(@order[..@gone])

  <path class="unfaded" d={@holes}/>
  <path class="holes" d={@holes}/>
  <path class="stain" d={stitches.centers(smile_of(child) + name_of(game.venue, child))}/>
  <Stitches sewn={emblem_on(child, seat)}/>
  <g class="smiling"><Stitches sewn={@order[@gone..]}/></g>
  if @gone > 0 and @order.get(@gone) is some(next) {
    <Needle at={next} floss={dress_of(game.venue, child)} reach={8.0 + 8.0 * share}/>
  }
}
