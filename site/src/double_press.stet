// A month can't be taken back, so a double click or tap on its button counts as one press. This
// goes by time, since a browser doesn't always count a second tap, or a click that has slipped a
// little.

const limit_ms = 500.0

var last_press_ms: F64? = none

pub fn is_repeat(event: PointerEvent) -> Bool {
  @last_press_ms is some(last) and event.time_stamp - last < limit_ms
}

// Notes a press of the button, and returns false if it's part of the one before.
pub fn accept(event: PointerEvent) -> Bool {
  is_key = event.click_count == 0
  if is_key { return true }

  is_new = not is_repeat(event)
  @last_press_ms = event.time_stamp
  is_new
}
