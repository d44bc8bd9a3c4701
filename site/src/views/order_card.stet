// This month's order for a feast, and the buttons that deliver to it.
import icons { Icon }

import ../art/people { Head }
import ../rules/feasts { feast_in }
import ../rules/market { Offer, best_delivery, delivery_offer }
import ../rules/moves { BedId }
import ../session
import ./move_button { MoveButton }
import ./phrases { title_of }
import ./sets { Beads }

pub view OrderCard() {
  feast = feast_in(session.game.month) else return
  order = session.game.order_for(feast)
  hands = feast.hands_from(session.game.deliveries)
  is_filled = session.game.has_filled(feast)

  <div class="verge">
    <section key={feast} class="order" class.filled={is_filled} aria-label="Order" tabindex="-1">
      <div class="host">
        <svg viewBox="-26 -30 52 52" aria-hidden="true"><Head customer={order.host}/></svg>
        <hgroup>
          <h2>{title_of(order)}</h2>
          <p>"Wants sweet {order.host.sweetness}, starch {order.host.starch}"</p>
        </hgroup>
      </div>
      <div class="recipe">
        <p><b>"Recipe"</b> " " <Beads sets={order.recipe}/></p>
        <small>{order.recipe.map(set => set.label).join(", ")}</small>
      </div>
      <div class="tally">
        <b>"{hands} of {feast.hands_wanted} hands"</b>
        <progress aria-label="Hands delivered" max={feast.hands_wanted} value={hands}></progress>
      </div>
      <div class="terms">
        if is_filled {
          <b>"Filled!"</b>
          <small>"You won {feast.prize} coins"</small>
        } else {
          <b>
            if session.game.is_over { "Missed" } else { "Prize: {feast.prize} coins" }
          </b>
          <small>"Last month: {feast.closes}"</small>
        }
      </div>
      if best_delivery(session.game) is some(offer) {
        <button key={offer.bed} class="plain deliver" on.click={session.deliver(offer.bed)}>
          <b>"Deliver bed {offer.bed + 1}"</b>
          <small>{payment_for(offer)}</small>
        </button>
      }
    </section>
  </div>
}

// A ripe bunch has this button even if it would be refused, so that the player learns why.
pub view DeliverButton(bed: BedId) {
  feast = feast_in(session.game.month) else return

  if session.game.plant_in(bed)?.stage != :ripe { return }

  <MoveButton
    label="Deliver to {title_of(session.game.order_for(feast))}"
    hint={delivery_offer(session.game, bed).map(offer => payment_for(offer)) else ""}
    refusal={session.game.refusal(:deliver(bed))}
    on.press={session.deliver(bed)}
  >
    <Icon name={icons.party_popper}/>
  </MoveButton>
}

fn payment_for(offer: Offer) -> Text {
  plant = session.game.plant_in(offer.bed) else panic("an offer is for a plant's bunch")
  "{plant.hands().with_noun("hand", "hands")} for {offer.coins} coins"
}
