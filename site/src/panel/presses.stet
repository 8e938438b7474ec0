// Tells the second half of a double click or tap from a new press. It goes by time and not by
// `click_count`, which not every browser keeps for a finger.

// A little under a second, so that presses a second apart always count.
const slowest_double_press_ms = 950.0

// How far a finger may stray between the two halves, in pixels.
const widest_double_press = 24.0

pub fn comes_straight_after(first: PointerEvent, second: PointerEvent) -> Bool {
  second.time_stamp - first.time_stamp <= slowest_double_press_ms
}

pub fn is_double_press(first: PointerEvent, second: PointerEvent) -> Bool {
  strayed = (second.client_x - first.client_x).hypot(second.client_y - first.client_y)
  comes_straight_after(first, second) and strayed <= widest_double_press
}
