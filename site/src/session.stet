// The game in progress, which is saved in the browser after every move.
import storage
import extra/undo
import widgets/dialog
import widgets/toasts

import ./questions { Question }
import ./rules/blight { Blight }
import ./rules/customers { Customer }
import ./rules/feasts { Feast, feast_in }
import ./rules/game { Game }
import ./rules/market { Offer, bunches_at_stake, has_changed, is_order_at_stake }
import ./rules/moves { BedId, Move }
import ./rules/notebook { VarietyId }

// A dialog that covers the garden.
pub type Overlay =
  | tasting(VarietyId)
  | crossing(BedId)
  | tray
  | outbreak(Blight)
  | celebration(Feast)
  | ending

pub var selected_bed: BedId = 0
pub var overlay: Overlay? = none

var first_game = random_game()
var history = undo.History<Game>.new()

live saved = storage.slot("game", @first_game, on.outside_change: clear_undo_and_overlay())

pub live game = @saved.value
pub live open_order = @game.open_order()
pub live can_undo = @history.can_undo()

task report_lost_game {
  run while @saved.is_unreadable

  toasts.show("Your saved game couldn't be read, so this is a new one.", kind: :warning)
}

fn random_game() -> Game { Game(u32(Random.below(1_000_000_000))) }

// Tabs share one save, and this one may not have heard of another's moves. So whatever changes the
// game first calls `catch_up`, and says what has to be unchanged for it to go ahead.
pub type Premise =
  // Most moves, and the end of a month, are made on the newest save, whatever it holds.
  | nothing
  // A sale stops if it wouldn't pay what its button showed.
  | same_offer(Customer, Offer)
  // Undo, Dig up, starting over and a yes to a question stop at any change, since the player
  // wouldn't know what they were about to lose.
  | same_game(Game)

// Loads and shows the newest save. Returns false, having warned the player, if the premise no
// longer holds.
pub fn catch_up(premise: Premise) -> ignorable Bool {
  @saved.read_again()
  holds = match premise {
    :nothing => true
    :same_offer(customer, shown) => not has_changed(@game, customer, shown)
    :same_game(shown) => @game == shown
  }

  if not holds {
    toasts.show("The garden has changed in another tab, so nothing was done.", kind: :warning)
  }

  holds
}

// Taking back one of these would let the player see the future and then change it, or would lose a
// name that can't be given again.
fn is_final(move: Move) -> Bool {
  move is :taste(_) | :cross(_, _) | :end_month | :rename(_, _)
}

// Returns false, having told the player why, if the move is refused.
pub fn play(move: Move) -> ignorable Bool {
  catch_up(:nothing)
  before = copy @game
  @saved.change(it => it.play(move)) catch refusal {
    toasts.show(refusal.reason, kind: :warning)
    return false
  }

  if is_final(move) { @history.clear() } else { @history.record(before) }
  true
}

// Asks before something is destroyed. A yes counts only for the garden that it was asked about.
fn confirm(question: Question) -> Bool {
  asked_about = copy @game
  is_sure = await dialog.confirm(
    question.title,
    detail: question.detail,
    accept: question.accept,
    decline: question.decline,
    is_destructive: true,
  )
  catch_up(if is_sure { :same_game(asked_about) } else { :nothing }) and is_sure
}

pub fn select(bed: BedId) { @selected_bed = bed }

pub fn show(overlay: Overlay) { @overlay = overlay }

pub fn close_overlay() { @overlay = none }

pub fn taste(bed: BedId) {
  plant = @game.plant_in(bed) else return
  select(bed)
  if play(:taste(bed)) { show(:tasting(plant.variety)) }
}

pub fn sell(customer: Customer, shown: Offer) {
  if catch_up(:same_offer(customer, shown)) { play(:sell(shown.bed, customer)) }
}

pub fn deliver(bed: BedId) {
  if not play(:deliver(bed)) { return }
  if feast_in(@game.month) is some(feast) and @game.has_filled(feast) { show(:celebration(feast)) }
}

pub fn cross(mother: BedId, father: BedId) {
  if play(:cross(mother, father)) { show(:tray) }
}

pub action dig_up(bed: BedId) {
  skip if running

  if not catch_up(:same_game(@game)) { return }
  plant = @game.plant_in(bed) else return
  if @game.plants_of(plant.variety) == 1 {
    question = questions.before_digging_up_the_last(@game.variety(plant.variety))
    if not await confirm(question) { return }
  }

  play(:dig_up(bed))
}

// Once the game is over, this just shows its ending again.
pub action end_month() {
  skip if running

  catch_up(:nothing)
  bunches = bunches_at_stake(@game)
  is_wanted = is_order_at_stake(@game)
  if bunches > 0 or is_wanted {
    if not await confirm(questions.before_the_end(bunches, is_wanted)) { return }
  }

  if not @game.is_over { play(:end_month) }
  if @game.is_over { show(:ending) }
  for blight in Blight.all {
    if blight.arrives == @game.month { show(:outbreak(blight)) }
  }
}

pub fn take_back() {
  if not catch_up(:same_game(@game)) { return }
  var restored = copy @game
  if @history.undo(edit restored) { @saved.set(restored) }
}

pub fn offer_new_game() {
  if await confirm(questions.before_a_new_game) { start_over() }
}

pub fn start_over() {
  if not catch_up(:same_game(@game)) { return }
  @saved.set(random_game())
  @selected_bed = 0
  clear_undo_and_overlay()
}

// After a new game, or any move in another tab, these belong to a garden that has gone.
fn clear_undo_and_overlay() {
  @history.clear()
  close_overlay()
}
