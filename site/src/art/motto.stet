// A motto's first three words go along the top border, and its last three along the bottom.
import ./layout { cloth_height, cloth_width }
import ./lettering { lettered }
import ./stitches { Stitch, moved, width_of }
import ../rules/venue

const word_gap = 8

// The stitches of each word.
pub fn sewn_words(motto: Str) -> List<List<Stitch>> {
  words = motto.split(' ').list().map(word => lettered(word, :wine, gap: 2))
  centered(words[..3], 5) + centered(words[3..], cloth_height - 10)
}

fn centered(words: [List<Stitch>], top: Int) -> List<List<Stitch>> {
  width = words.sum(word => width_of(word) + word_gap) - word_gap
  var placed = List<List<Stitch>>(), left = (cloth_width - width) / 2
  for word in words {
    placed.push(moved(word, left, top))
    left += width_of(word) + word_gap
  }

  placed
}

test "every motto fits between the corners of the border" {
  sewn = sewn_words(each(venue.all()).motto())
  expect sewn.size == 6
  for word in sewn { expect word.all(stitch => 12 <= stitch.x < cloth_width - 12) }
}
