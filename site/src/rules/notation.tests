// How saved_weeks.txt and picnic_seals.txt write a week. Each lunch is the children's heights in
// seat order and who ate, as in "102345:Bert 102435:Dev". This doesn't use `diary.written`, which
// those files check.
import ./diary { Diary }
import ./week { Week }

pub fn lunches_of(played: Week) -> Text {
  played.served
    .map(
      served => "{served.chairs.map(chair => "{chair.child.height}").join("")}:{served.child().name}"
    )
    .join(" ")
}

// What a player has saved straight after the last of those lunches.
pub fn diary_after(lunches: [Str]) -> Diary {
  entries: Diary = lunches.map(word => word.cut(':').0.bytes.map(digit => Int(digit - '0')))
  entries + entries[entries.size - 1..]
}
