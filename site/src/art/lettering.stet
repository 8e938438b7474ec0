// A sampler's alphabet, five stitches high.
import ./stitches { Floss, Stitch, charted, moved, width_of }

const a_to_m = """
  .kk. kkk. .kkk kkk. kkkk kkkk .kkk k..k kkk ..kk k..k k... k...k
  k..k k..k k... k..k k... k... k... k..k .k. ...k k.k. k... kk.kk
  kkkk kkk. k... k..k kkk. kkk. k.kk kkkk .k. ...k kk.. k... k.k.k
  k..k k..k k... k..k k... k... k..k k..k .k. k..k k.k. k... k...k
  k..k kkk. .kkk kkk. kkkk k... .kkk k..k kkk .kk. k..k kkkk k...k
  """

const n_to_z = """
  k...k .kk. kkk. .kk.. kkk. .kkk kkkkk k..k k...k k...k k...k k...k kkkk
  kk..k k..k k..k k..k. k..k k... ..k.. k..k k...k k...k .k.k. .k.k. ...k
  k.k.k k..k kkk. k..k. kkk. .kk. ..k.. k..k k...k k.k.k ..k.. ..k.. .kk.
  k..kk k..k k... k.kk. k.k. ...k ..k.. k..k .k.k. kk.kk .k.k. ..k.. k...
  k...k .kk. k... .kk.k k..k kkk. ..k.. .kk. ..k.. k...k k...k ..k.. kkkk
  """

const alphabet = letters_in(a_to_m) + letters_in(n_to_z)

fn letters_in(chart: Str) -> List<List<Stitch>> {
  List.filled_by(13, i => charted(chart.lines().map(row => row.split(' ').list()[i]).join("\n")))
}

// The stitches come letter by letter, as they'd be sewn. `gap` is the space between letters.
pub fn lettered(word: Str, floss: Floss, gap: Int = 1) -> List<Stitch> {
  var sewn = List<Stitch>(), left = 0
  for letter in word.upper_ascii().bytes {
    shape = alphabet[letter - 'A']
    sewn.append(moved(shape, left, 0))
    left += width_of(shape) + gap
  }

  sewn.map(stitch => Stitch { ..stitch, floss })
}

expect lettered("l", :red) == charted("r\nr\nr\nr\nrrrr")
expect width_of(lettered("Zim", :red)) == 4 + 1 + 3 + 1 + 5
