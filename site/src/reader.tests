// A player who knows only what the page says. They read a habit's sentence, and work out a lunch
// from names, ages and labels. This imports nothing, so that it can't share a mistake with the
// game. A sentence in a new form has to be taught to it.

// The page shows these by their pictures, and names them in the small print.
pub const crusts: List<Text> = ["plum jam", "sardine", "cheese", "pie", "tart"]
pub const triangles: List<Text> = ["strawberry jam", "egg", "cress", "cake", "sponge"]

pub fn is_among(label: Str, foods: [Text]) -> Bool { foods.any(name => label.ends_with(name)) }

pub type Sought = filling(Text) | younger | older | own_lunch | nobody

// Steps are counted clockwise, and seats from 1.
pub type Reading =
  | passes(foods: List<Text>, steps: Int)
  | reaches(steps: Int)
  | pairs_off(pairs: List<Text>)
  | seeks(sought: Sought, step: Int)
  | copies(step: Int)

// What `sentence` has in place of each star, if it's of that form.
fn blanks(sentence: Str, form: Str) -> List<Text>? {
  parts = "{form}$".split('*').list().map(part => "{part}")
  whole = "{sentence}$"
  var rest = try whole.strip_prefix(parts[0]), found = List<Text>()
  for part in parts[1..] {
    (blank, after) = rest.cut_text(part)
    found.push(blank)
    rest = try after
  }

  if rest.is_empty() { found } else { none }
}

pub fn steps_to(where_to: Str) -> Int {
  match where_to {
    "left" | "clockwise" | "after" => 1
    "right" | "anticlockwise" | "before" => -1
    else => match where_to.split(' ').list() {
      ["the", "next", "place", side] => steps_to(side)
      ["two", "places", side] => 2 * steps_to(side)
      else => panic("the reader doesn't know that direction")
    }
  }
}

fn size_of(word: Str) -> Sought {
  match word {
    "smaller" | "younger" => :younger
    "bigger" | "older" => :older
    else => panic("the reader doesn't know that size")
  }
}

fn listed(words: Str) -> List<Text> {
  commas = words.replace(", and ", ", ").replace(" or ", ", ")
  commas.split_text(", ").list().map(item => "{item}")
}

// A pinafore doesn't say which way a child looks, or who is across, so that's filled in here.
pub fn read_pinafore(words: Str) -> Reading? {
  if blanks(words, "takes anything with *") is some([what]) { return :seeks(:filling(what), 1) }
  if blanks(words, "passes crusts *") is some([side]) { return :passes(crusts, steps_to(side)) }
  if blanks(words, "passes triangles *") is some([side]) {
    return :passes(triangles, steps_to(side))
  }

  if blanks(words, "pushes egg and fish *") is some([side]) {
    return :passes(["egg", "sardine"], steps_to(side))
  }

  if blanks(words, "trades only with someone *") is some([size]) { return :seeks(size_of(size), 1) }
  if blanks(words, "reaches *") is some([side]) { return :reaches(steps_to(side)) }
  if blanks(words, "copies the child on the *") is some([side]) { return :copies(steps_to(side)) }
  match words {
    "swaps across the table" => :pairs_off(["1 with 6", "2 with 5", "3 with 4"])
    "wants their own lunch back" => :seeks(:own_lunch, 1)
    "shares with whoever isn’t there" => :seeks(:nobody, 1)
    else => none
  }
}

pub fn read_small_print(words: Str) -> Reading? {
  if blanks(words, "Looks round to the *, and swaps with the first *") is some([side, what]) {
    return :seeks(try read_sought(what), steps_to(side))
  }

  if blanks(words.replace("Swaps with", "Swaps"), "Swaps *, if holding *.") is some([side, foods]) {
    return :passes(listed(foods), steps_to(side))
  }

  if blanks(words, "Always swaps with the seat opposite: *.") is some([pairs]) {
    return :pairs_off(listed(pairs))
  }

  if blanks(words, "Always swaps *. The seventh place counts as one of the two.") is some([side]) {
    return :reaches(steps_to(side))
  }

  if blanks(words, "Uses the habit of the seat *. In seat 1, there is nobody to copy.")
      is some([side]) {
    return :copies(steps_to(side))
  }

  if words != "Swaps with whoever has the sandwich that this child began lunch with." {
    return none
  }

  :seeks(:own_lunch, 1)
}

fn read_sought(words: Str) -> Sought? {
  if blanks(words, "plate that has *. Puddings count.") is some([what]) { return :filling(what) }
  if blanks(words, "who is *, unpicked or not.") is some([size]) { return size_of(size) }
  if words == "empty place, which may be the seventh." { :nobody } else { none }
}

pub data Sitter { name: Text, age: Int, words: Text, is_unpicked: Bool, brought: Text }

// The lists go clockwise from seat 1, and there's one more plate than there are sitters.
pub data Scene { sitters: List<Sitter>, plates: List<Text>, pudding: Text, price: Text }

// Plays a seat's turn, and says what happened as the page should.
pub fn Scene.take_turn(edit self, seat: Int) -> Text {
  (who, given, words) = (@name_at(seat), copy @plates[seat], @words_followed(seat))
  other = @partner(seat, words) else return "{who} {excuse_for(words)}, and keeps the {given}."
  if other == 6 and given != @price {
    return "{who} offers the {given}, but the seventh place declines."
  }

  @plates.swap(seat, other)
  "{who} gives {@name_at(other)} the {given}, and gets the {@plates[seat]}."
}

fn Scene.words_followed(self, seat: Int) -> Text {
  own = @sitters[seat].words
  some(:copies(step)) = read_pinafore(own) else return own
  @sitters.get(seat + step)?.words else own
}

fn Scene.partner(self, seat: Int, words: Str) -> Int? {
  reading = read_pinafore(words) else panic("the reader doesn't know that habit")
  match reading {
    :passes(foods, steps) if is_among(@plates[seat], foods) => (seat + steps).floor_mod(7)
    :passes(_, _) | :copies(_) => none
    :reaches(steps) => (seat + steps).floor_mod(7)
    :pairs_off(pairs) => [0, 1, 2, 3, 4, 5].first_where(
      other => pairs.has("{min(seat, other) + 1} with {max(seat, other) + 1}")
    )
    :seeks(sought, step) => [1, 2, 3, 4, 5, 6]
      .map(count => Int((seat + count * step).floor_mod(7)))
      .first_where(other => @is_found(sought, seat, other))
  }
}

fn Scene.is_found(self, sought: Sought, seat: Int, other: Int) -> Bool {
  match sought {
    :filling(what) => @plates[other].contains(what)
    :younger => other < 6 and @sitters[other].age < @sitters[seat].age
    :older => other < 6 and @sitters[other].age > @sitters[seat].age
    :own_lunch => @plates[other] == @sitters[seat].brought
    :nobody => other == 6 or @sitters[other].is_unpicked
  }
}

pub fn Scene.name_at(self, place: Int) -> Text {
  sitter = @sitters.get(place) else return "the seventh place"
  if sitter.is_unpicked { "{sitter.name}’s place" } else { sitter.name }
}

// An excuse has to be in the pinafore's own terms.
fn excuse_for(words: Str) -> Text {
  match words.split(' ').list() {
    ["takes", _, _, what] => "sees no more {what}"
    ["passes", what, _] => "has no {what.replace("triangles", "triangle")} to pass"
    ["trades", _, _, _, size] => "finds nobody {size}"
    ["pushes", one, "and", another, ..] => "smells no {one} or {another}"
    ["wants", ..] => "has the right lunch already"
    ["copies", ..] => "has nobody to copy"
    else => panic("that habit always makes an offer")
  }
}
