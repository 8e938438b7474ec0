// Finds picnics, and adds them to the end of the list. Those that are there already never change.
import cli
import error
import io
import random { Rng }
import /site/src/rules/hamper { Choice, Hamper, Look, six }
import /site/src/rules/seating { Child, Habit, seat_count }
import ./search
import ./words

// Adds picnics to a list until it has COUNT of them.
data Options {
  file: cli.File,  // the list, which is site/src/rules/picnics.txt
  count: Size,
  fewest_wins: Wins = 12,  // how few seatings may win the hardest Monday
}

Options is cli.Cli { file as "FILE", count as "COUNT" }

// A fifth of Monday's seatings.
const most_wins = 144

type Wins = Int where 1 <= it <= most_wins

// The picnics that follow `earlier`, from the easiest. The same arguments always give the same
// ones.
fn picnics_after(earlier: [Hamper], count: Int, fewest_wins: Wins) -> List<Hamper> {
  ceiling = if earlier.last() is some(last) { search.monday_wins(last) } else { most_wins }
  if ceiling < fewest_wins {
    fail error.other("the last picnic is harder than --fewest-wins")
  }

  var rng = random.new(earlier.size), found = List<Hamper>()
  var taken = Set.of(earlier.map(other => other.children.map(child => child.habit)))
  while found.size < count {
    // Each habit has its turn at being sure of a place.
    habits = rng.sample(Habit.all, seat_count)
    if taken.has(habits) or not habits.has(Habit.all[taken.size % Habit.all.size]) { continue }
    menus = search.draw_week(habits, fewest_wins, ceiling, edit rng) else continue
    looks = draw_looks(edit rng)
    found.push(Hamper { motto: "", children: named(habits, looks, edit rng), looks, menus })
    taken.add(habits)
  }

  var ranked = found.map(next => (search.monday_wins(next), next))
  ranked.sort_by(((wins, _)) => -wins)
  List.filled_by(count, at => Hamper {
    ..ranked[at].1,
    motto: words.motto_of(earlier.size + at + 1),
  })
}

// No two children at a picnic share any part of a look.
fn draw_looks(edit rng: Rng) -> [Look; seat_count] {
  choices: [Choice; 6] = [0, 1, 2, 3, 4, 5]
  (styles, colorings, dresses) =
    (rng.sample(choices, 6), rng.sample(choices, 6), rng.sample(choices, 6))
  looks = seating.seats.map(at => Look {
    hair_style: styles[at],
    coloring: colorings[at],
    dress: dresses[at],
  })

  six(looks) else panic("there's a look for each seat")
}

// Each name has its own initial, so that they're easy to tell apart.
fn named(habits: [Habit], looks: [Look], edit rng: Rng) -> [Child; seat_count] {
  var children = List<Child>()
  for height in seating.seats {
    pool = if looks[height].hair_style % 2 == 0 { words.long_haired } else { words.short_haired }
    free = pool.words().list().filter(name => children.all(other => other.name[0] != name[0]))
    children.push(Child { name: free[rng.below(free.size)], height, habit: habits[height] })
  }

  six(children) else panic("there's a child for each seat")
}

fn run(options: Options) {
  path = options.file.path()
  var earlier = List<Hamper>()
  for line in io.read_text(path).lines() {
    earlier.push(hamper.unpacked(line) else fail error.other("a line of the list can't be read"))
  }

  if options.count <= earlier.size { return }
  added = picnics_after(earlier, options.count - earlier.size, options.fewest_wins)
  io.append_lines(path, added.map(next => "{next.line()}\n").join(""))
}

fn main() -> u8 {
  options = cli.read<Options>("find_picnics") catch e { return cli.report(e) }
  run(options) catch e { return io.report(1, "find_picnics: {e}") }

  0
}
