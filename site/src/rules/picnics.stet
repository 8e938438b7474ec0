// The picnics. Each is a line of picnics.txt, which tools/find_picnics wrote and can add to.
// Players have weeks saved at them, so never change, move or remove a line.
import ./hamper { Hamper }

const list: Str = embed "picnics.txt"
const lines: List<Text> = list.lines().map(line => "{line}")

pub const picnic_count: Size = lines.size

pub type Picnic = Int where 1 <= it <= picnic_count

pub fn all() -> List<Picnic> { List.filled_by(picnic_count, at => Picnic(at + 1)) }

pub fn hamper_for(picnic: Picnic) -> Hamper {
  hamper.unpacked(lines[picnic - 1]) else panic("the tests read every line")
}

// Reads a number in plain digits, with no sign, spaces or leading zeros.
pub fn numbered(text: Str) -> Picnic? {
  claim every picnic: Picnic { (result == picnic) == (text == "{picnic}") }

  picnic = try Picnic.of(try text.to_int())
  if text == "{picnic}" { picnic } else { none }
}
