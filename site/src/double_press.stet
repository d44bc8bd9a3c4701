// A double click or tap counts as one press. This goes by time, since a browser doesn't always
// count a second tap, or a click that has slipped a little. There are two rules:
// - After a click on the month's button, another does nothing anywhere on that button, or outside
//   the ending that it opened. See `accept_month_click` and `MonthDialog`.
// - After a click that opens any dialog, another near that spot does nothing. See `guard_dialogs`.
import browser
import widgets/dialog

const limit = 500ms

// A month can't be taken back, so its button goes by each event's time stamp, which is right even
// on a busy page.
var last_month_click_ms: F64? = none

fn follows_month_click(event: PointerEvent) -> Bool {
  @last_month_click_ms is some(last) and event.time_stamp - last < F64(limit.ms())
}

// Notes a click on the month's button, and returns false if it's part of the one before.
pub fn accept_month_click(event: PointerEvent) -> Bool {
  is_key = event.click_count == 0
  if is_key { return true }

  is_new = not follows_month_click(event)
  @last_month_click_ms = event.time_stamp
  is_new
}

// For a dialog that the month's button opens, and that a click outside closes. The button is wider
// than `longest_slip`, so `guard_dialogs` would let a second click at its far end close this.
pub view MonthDialog(on.close, children: view(), ...dialog) {
  var is_same_press = false

  <dialog.Dialog
    ...
    on.pointerdown={@is_same_press = follows_month_click(event)}
    on.close={if not @is_same_press { on.close() }}
    on.cancel={on.close()}
  >
    children()
  </dialog.Dialog>
}

// This is about a fingertip's width, in pixels.
const longest_slip = 40.0

// A tap's click is moved onto the nearest control, so its spot is where the pointer went `down`.
// `dialog` is the one that it landed on, if any.
data Click { down: MouseEvent, dialog: Element? }

// `follows` is the click, if any, that came less than half a second before the pointer went down.
data Press { down: MouseEvent, follows: Click? }

var recent_click: Click? = none
var press: Press? = none

// Keeps the second half of a double press from a dialog that its first half opened. These listeners
// capture, so they come before every dialog's own, including those of dialog.confirm.
pub fn guard_dialogs() {
  window.on_pointerdown(down => @press = Press { down, follows: @recent_click }, capture: true)
  window.on_click(event => screen_click(event), capture: true)

  // A mousedown would move the focus, perhaps to the dialog's yes.
  window.on_mousedown(event => if is_second_half(event) { event.prevent_default() }, capture: true)

  // A dialog that a key opens isn't the last click's doing.
  window.on_keydown(event => if dialog_under(event) is none { @recent_click = none }, capture: true)
}

fn screen_click(event: MouseEvent) {
  is_key = event.detail == 0
  if is_key { return }

  if is_second_half(event) {
    event.prevent_default()
    event.stop_propagation()
  } else if @press is some(press) {
    remember(Click { down: press.down, dialog: dialog_under(event) })
  }
}

// This sleeps, since the time stamps that a window's listeners get don't follow a test's clock.
action remember(click: Click) {
  restart if running

  @recent_click = click
  await sleep(limit)
  @recent_click = none
}

fn is_second_half(event: MouseEvent) -> Bool {
  some(Press { down, follows: some(first) }) = @press else return false
  landed_on = dialog_under(event) else return false
  landed_on != first.dialog and distance(first.down, down) <= longest_slip
}

fn distance(from: MouseEvent, to: MouseEvent) -> F64 {
  (to.client_x - from.client_x).hypot(to.client_y - from.client_y)
}

// A press outside an open dialog lands on its backdrop, which is part of it.
fn dialog_under(event: Event) -> Element? { event.target_element?.closest("dialog") }
