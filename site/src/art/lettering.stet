// A sampler's alphabet, five stitches high, and its numerals, which are seven.
import ./stitches { Floss, Stitch, charted, moved, width_of }

const a_to_m = """
  .kk. kkk. .kkk kkk. kkkk kkkk .kkk k..k kkk ..kk k..k k... k...k
  k..k k..k k... k..k k... k... k... k..k .k. ...k k.k. k... kk.kk
  kkkk kkk. k... k..k kkk. kkk. k.kk kkkk .k. ...k kk.. k... k.k.k
  k..k k..k k... k..k k... k... k..k k..k .k. k..k k.k. k... k...k
  k..k kkk. .kkk kkk. kkkk k... .kkk k..k kkk .kk. k..k kkkk k...k
  """

const n_to_z = """
  k...k .kk. kkk. .kk.. kkk. .kkk kkkkk k..k k...k k...k k...k k...k kkkk
  kk..k k..k k..k k..k. k..k k... ..k.. k..k k...k k...k .k.k. .k.k. ...k
  k.k.k k..k kkk. k..k. kkk. .kk. ..k.. k..k k...k k.k.k ..k.. ..k.. .kk.
  k..kk k..k k... k.kk. k.k. ...k ..k.. k..k .k.k. kk.kk .k.k. ..k.. k...
  k...k .kk. k... .kk.k k..k kkk. ..k.. .kk. ..k.. k...k k...k ..k.. kkkk
  """

const zero_to_nine = """
  .kkk. ..k.. .kkk. kkkk. ...k. kkkkk ..kk. kkkkk .kkk. .kkk.
  k...k .kk.. k...k ....k ..kk. k.... .k... ....k k...k k...k
  k...k ..k.. ....k ....k .k.k. kkkk. k.... ...k. k...k k...k
  k...k ..k.. ...k. .kkk. k..k. ....k kkkk. ..k.. .kkk. .kkkk
  k...k ..k.. ..k.. ....k kkkkk ....k k...k .k... k...k ....k
  k...k ..k.. .k... ....k ...k. k...k k...k .k... k...k ...k.
  .kkk. kkkkk kkkkk kkkk. ...k. .kkk. .kkk. .k... .kkk. .kk..
  """

const alphabet = letters_in(a_to_m) + letters_in(n_to_z)
const digits = letters_in(zero_to_nine)

fn letters_in(chart: Str) -> List<List<Stitch>> {
  rows = chart.lines().map(row => row.split(' ').list())
  List.filled_by(rows[0].size, i => charted(rows.map(row => row[i]).join("\n")))
}

// The stitches come letter by letter, as they'd be sewn. `gap` is the space between letters.
pub fn lettered(word: Str, floss: Floss, gap: Int = 1) -> List<Stitch> {
  in_a_row(word.upper_ascii().bytes.map(letter => alphabet[letter - 'A']), floss, gap)
}

pub fn numerals(number: Size, floss: Floss) -> List<Stitch> {
  in_a_row("{number}".bytes.map(digit => digits[digit - '0']), floss, 1)
}

fn in_a_row(shapes: [List<Stitch>], floss: Floss, gap: Int) -> List<Stitch> {
  var sewn = List<Stitch>(), left = 0
  for shape in shapes {
    sewn.append(moved(shape, left, 0))
    left += width_of(shape) + gap
  }

  sewn.map(stitch => Stitch { ..stitch, floss })
}

expect lettered("l", :red) == charted("r\nr\nr\nr\nrrrr")
expect width_of(lettered("Zim", :red)) == 4 + 1 + 3 + 1 + 5
expect numerals(70, :black) == digits[7] + moved(digits[0], 6, 0) and Set.of(digits).size == 10
