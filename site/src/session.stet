// The game in progress, which is saved in the browser after every move.
import storage
import extra/undo
import widgets/dialog
import widgets/toasts

import ./questions { Question }
import ./rules/blight { Blight }
import ./rules/customers { Customer }
import ./rules/feasts { Feast, feast_in }
import ./rules/game { Game }
import ./rules/market { Offer, bunches_at_stake, has_changed, is_order_at_stake }
import ./rules/moves { BedId, Move }
import ./rules/notebook { VarietyId }

// A dialog that covers the garden.
pub type Overlay =
  | tasting(VarietyId)
  | crossing(BedId)
  | tray
  | outbreak(Blight)
  | celebration(Feast)
  | ending

pub var selected_bed: BedId = 0
pub var overlay: Overlay? = none

var first_game = random_game()
var history = undo.History<Game>.new()

live saved = storage.slot("game", @first_game, on.outside_change: forget_last_game())

pub live game = @saved.value
pub live open_order = @game.open_order()
pub live can_undo = @history.can_undo()

task report_lost_game {
  run while @saved.is_unreadable

  toasts.show("Your saved game couldn't be read, so this is a new one.", kind: :warning)
}

fn random_game() -> Game { Game(u32(Random.below(1_000_000_000))) }

// Taking back one of these would let the player see the future and then change it, or would lose a
// name that can't be given again.
fn is_final(move: Move) -> Bool {
  move is :taste(_) | :cross(_, _) | :end_month | :rename(_, _)
}

// Returns false, having told the player why, if the move is refused.
pub fn play(move: Move) -> ignorable Bool {
  // Undo has to go back to the newest save, which this tab may not have heard of.
  @saved.read_again()
  before = copy @game
  @saved.change(it => it.play(move)) catch refusal {
    toasts.show(refusal.reason, kind: :warning)
    return false
  }

  if is_final(move) { @history.clear() } else { @history.record(before) }
  true
}

// Asks before something is destroyed. A yes counts only for the garden that it was asked about.
fn confirm(question: Question) -> Bool {
  before = copy @game
  is_sure = await dialog.confirm(
    question.title,
    detail: question.detail,
    accept: question.accept,
    decline: question.decline,
    is_destructive: true,
  )
  @saved.read_again()
  if is_sure and @game != before {
    report_outside_change()
    return false
  }

  is_sure
}

// Shows the newest save. Returns false, having told the player, if this tab had missed another's
// moves, since they wouldn't know what they were about to destroy.
pub fn was_up_to_date() -> Bool {
  shown = copy @game
  @saved.read_again()
  if @game != shown { report_outside_change() }
  @game == shown
}

fn report_outside_change() {
  toasts.show("The garden has changed in another tab, so nothing was done.", kind: :warning)
}

pub fn select(bed: BedId) { @selected_bed = bed }

pub fn show(overlay: Overlay) { @overlay = overlay }

pub fn close_overlay() { @overlay = none }

pub fn taste(bed: BedId) {
  plant = @game.plant_in(bed) else return
  select(bed)
  if play(:taste(bed)) { show(:tasting(plant.variety)) }
}

// A sale is made on the newest save, where the offer that this tab shows may no longer stand.
pub fn sell(customer: Customer, shown: Offer) {
  @saved.read_again()
  if has_changed(@game, customer, shown) {
    report_outside_change()
  } else {
    play(:sell(shown.bed, customer))
  }
}

pub fn deliver(bed: BedId) {
  if not play(:deliver(bed)) { return }
  if feast_in(@game.month) is some(feast) and @game.has_filled(feast) { show(:celebration(feast)) }
}

pub fn cross(mother: BedId, father: BedId) {
  if play(:cross(mother, father)) { show(:tray) }
}

pub action dig_up(bed: BedId) {
  skip if running

  if not was_up_to_date() { return }
  plant = @game.plant_in(bed) else return
  if @game.plants_of(plant.variety) == 1 {
    question = questions.before_digging_up_the_last(@game.variety(plant.variety))
    if not await confirm(question) { return }
  }

  play(:dig_up(bed))
}

// Once the game is over, this just shows its ending again.
pub action end_month() {
  skip if running

  // A move is made on the newest save, which this tab may not have heard of.
  @saved.read_again()
  bunches = bunches_at_stake(@game)
  is_wanted = is_order_at_stake(@game)
  if bunches > 0 or is_wanted {
    if not await confirm(questions.before_the_end(bunches, is_wanted)) { return }
  }

  if not @game.is_over { play(:end_month) }
  if @game.is_over { show(:ending) }
  for blight in Blight.all {
    if blight.arrives == @game.month { show(:outbreak(blight)) }
  }
}

pub fn take_back() {
  if not was_up_to_date() { return }
  var restored = copy @game
  if @history.undo(edit restored) { @saved.set(restored) }
}

pub fn offer_new_game() {
  if await confirm(questions.before_a_new_game) { start_over() }
}

pub fn start_over() {
  if not was_up_to_date() { return }
  @saved.set(random_game())
  @selected_bed = 0
  forget_last_game()
}

fn forget_last_game() {
  @history.clear()
  close_overlay()
}
