// The motto, which sews itself a word at a time.
import ../art/layout { cloth_height, cloth_width }
import ../art/motto { sewn_words }
import ../art/stitches { Stitch, width_of }
import ../game
import ./needlework { Needle, Stitches }

pub view Motto() {
  live words = sewn_words(game.venue.motto())
  live finished = if game.is_day_done { game.week.day() } else { game.morning.day() }
  live so_far = game.venue.motto().split(' ').list()[..@finished].join(" ")

  <svg
    class="layer motto"
    viewBox="0 0 {cloth_width} {cloth_height}"
    role="img"
    aria-label="Motto: {@so_far}"
  >
    for index, word in @words key index {
      if index < @finished {
        <Stitches sewn={word}/>
      } else if index == @finished and game.stage == :sewing {
        <Sewing word={word}/>
      } else {
        <Tacking word={word}/>
      }
    }
  </svg>
}

view Sewing(word: List<Stitch>) {
  live done = (game.progress * F64(word.size)).to_int_clamped(0, word.size)

  <Stitches sewn={word[..@done]}/>
  if word.get(@done) is some(next) { <Needle at={next} floss={next.floss} reach={3.0}/> }
}

// A running stitch keeps a word's place.
view Tacking(word: List<Stitch>) {
  left = word.map(stitch => stitch.x).min() else return

  <path
    d="M{left} {word[0].y + 2}.5H{width_of(word)}"
    stroke="#b39d72"
    stroke-width="0.35"
    stroke-dasharray="1.2"
    stroke-linecap="round"
  />
}
