// The rules, and the small print of each habit at this table.
import widgets/dialog
import ../art/emblems { emblem }
import ../cloth/needlework { Patch }
import ../game
import ../rules/seating { Habit }

pub table small_print(habit: Habit) -> Str {
  :takes_jam        => "Looks round to the left, and swaps with the first plate that has jam. Puddings count."
  :passes_crusts    => "Swaps with the next place clockwise, if holding plum jam, sardine, cheese, pie or tart."
  :passes_triangles => "Swaps with the next place anticlockwise, if holding strawberry jam, egg, cress, cake or sponge."
  :trades_smaller   => "Looks round to the left, and swaps with the first who is younger, unpicked or not."
  :trades_bigger    => "Looks round to the left, and swaps with the first who is older, unpicked or not."
  :swaps_across     => "Always swaps with the seat opposite: 1 with 6, 2 with 5, and 3 with 4."
  :reaches_past     => "Always swaps two places clockwise. The seventh place counts as one of the two."
  :pushes_smelly    => "Swaps two places anticlockwise, if holding egg or sardine."
  :wants_own        => "Swaps with whoever has the sandwich that this child began lunch with."
  :copies           => "Uses the habit of the seat before. In seat 1, there is nobody to copy."
  :feeds_absent     => "Looks round to the left, and swaps with the first empty place, which may be the seventh."
}

pub view Manners(on.close) {
  <dialog.Dialog class="manners" aria-label="Table manners" on.close={on.close()}>
    <header>
      <h2>"Table manners"</h2>
      <button on.click={on.close()}>"Close"</button>
    </header>
    <ol>
      <li>
        "Seat the children, and ring the bell. Seats 1 to 6 each take a turn, and then go round once more."
      </li>
      <li>
        "On their turn, a child swaps plates if their habit says so, and nobody may refuse. Everyone faces the table, so "
        <b>"left is clockwise"</b>
        ", the way the arrows point. On the cloth, a pinafore’s arrow points to the place that it swaps with."
      </li>
      <li>
        "The seventh place is the exception. It takes no turn, and swaps only when it’s offered the sandwich of the day."
      </li>
      <li>
        "The first child to hold the pudding is unpicked, and lunch is over. Their place can’t be moved again. It keeps its habit, but it can’t eat."
      </li>
      <li>
        "Everyone must have pudding. There is always a seating that works, and any lunch can be taken back."
      </li>
      <li>
        <b>"Own seats"</b>
        " sends the children back to the seats that they began in, and takes back no lunch. An empty place stays where it is, so a child whose seat it has taken sits in one that’s left over."
      </li>
    </ol>
    <ul>
      for chair in game.week.chairs key chair.child.name {
        habit = chair.child.habit
        <li>
          <Patch class="emblem" sewn={emblem(habit)}/>
          <span><b>"{chair.child.name} {habit.words}. "</b>{small_print(habit)}</span>
        </li>
      }
    </ul>
  </dialog.Dialog>
}
