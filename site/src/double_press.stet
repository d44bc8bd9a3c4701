// A double click or tap counts as one press on the month's button, since a month can't be taken
// back, and on any button that opens a dialog. This goes by time, since a browser doesn't always
// count a second tap, or a click that has slipped a little.
import browser

const limit = 500ms

// This is about a fingertip's width, in pixels.
const longest_slip = 40.0

// A tap's click is moved onto the nearest control, so its spot is where the pointer went `down`.
// `dialog` is the one that it landed on, if any.
data Click { down: MouseEvent, dialog: Element? }

// `follows` is the click, if any, that came less than half a second before the pointer went down.
data Press { down: MouseEvent, follows: Click? }

var last_press_ms: F64? = none
var recent_click: Click? = none
var press: Press? = none

pub fn is_repeat(event: PointerEvent) -> Bool {
  @last_press_ms is some(last) and event.time_stamp - last < F64(limit.ms())
}

// Notes a press of the month's button, and returns false if it's part of the one before.
pub fn accept(event: PointerEvent) -> Bool {
  is_key = event.click_count == 0
  if is_key { return true }

  is_new = not is_repeat(event)
  @last_press_ms = event.time_stamp
  is_new
}

// Keeps the second half of a double press from a dialog that its first half opened. These listeners
// capture, so they come before every dialog's own, including those of dialog.confirm.
pub fn guard_dialogs() {
  window.on_pointerdown(down => @press = Press { down, follows: @recent_click }, capture: true)
  window.on_click(event => screen_click(event), capture: true)

  // A mousedown would move the focus, perhaps to the dialog's yes.
  window.on_mousedown(event => if is_second_half(event) { event.prevent_default() }, capture: true)

  // A dialog that a key opens isn't the last click's doing.
  window.on_keydown(event => if dialog_under(event) is none { @recent_click = none }, capture: true)
}

fn screen_click(event: MouseEvent) {
  is_key = event.detail == 0
  if is_key { return }

  if is_second_half(event) {
    event.prevent_default()
    event.stop_propagation()
  } else if @press is some(press) {
    remember(Click { down: press.down, dialog: dialog_under(event) })
  }
}

action remember(click: Click) {
  restart if running

  @recent_click = click
  await sleep(limit)
  @recent_click = none
}

fn is_second_half(event: MouseEvent) -> Bool {
  some(Press { down, follows: some(first) }) = @press else return false
  dialog = dialog_under(event) else return false
  dialog != first.dialog and distance(first.down, down) <= longest_slip
}

fn distance(from: MouseEvent, to: MouseEvent) -> F64 {
  (to.client_x - from.client_x).hypot(to.client_y - from.client_y)
}

// A press outside an open dialog lands on its backdrop, which is part of it.
fn dialog_under(event: Event) -> Element? { event.target_element?.closest("dialog") }
