// How the thirty months turned out.
import icons { Icon }

import ../art/banana_plant { peel_hue }
import ../art/cut_banana { CutBanana }
import ../art/people { Head, Person }
import ../double_press { MonthDialog }
import ../rules/accounts { best_seller, earned_by }
import ../rules/customers { Customer }
import ../rules/feasts { Feast }
import ../rules/genetics { is_fertile }
import ../rules/market { is_master_breeder, land_price }
import ../rules/notebook { VarietyId }
import ../session
import ./phrases { origin_of, title_of }
import ./sets { Beads }
import ./takings { Takings }

table headline(spare_coins: Int) -> Str {
  0..=499   => "The land is yours"
  500..=999 => "The land is yours, and the bus stops here now"
  1000..    => "The land is yours, and your chips are famous"
  else      => "The land goes to someone else"
}

pub view Ending() {
  spare_coins = session.game.coins - land_price
  has_won = spare_coins >= 0

  <MonthDialog class="roomy" aria-label="The end" on.close={session.close_overlay()}>
    <div class="crowd" class.cheering={has_won}>
      for customer in Customer.all {
        <Person customer={customer} mood={if has_won { 5 } else { 1 }}/>
      }
    </div>
    <hgroup class="verdict">
      <h2>{headline(spare_coins)}</h2>
      <p>
        "You saved {session.game.coins.with_commas()} of the {land_price.with_commas()} coins, "
        if has_won {
          "with {spare_coins.with_commas()} to spare."
        } else {
          "and fell {(-spare_coins).with_commas()} short."
        }
      </p>
    </hgroup>
    <Feasts/>
    if best_seller(session.game.sales, session.game.deliveries) is some(id) {
      <BestSeller id={id}/>
    }
    <Takings/>
    <div class="dialog-buttons">
      <button on.click={session.close_overlay()}>"Look around"</button>
      <button class="primary" on.click={session.start_over()}>"Play again"</button>
    </div>
  </MonthDialog>
}

view Feasts() {
  if is_master_breeder(session.game) {
    <p class="master">
      <Icon name={icons.award}/> <b>"Master Breeder"</b> "The land, and all three feasts."
    </p>
  }
  <ul class="feasts" aria-label="Feasts">
    for feast in Feast.all {
      order = session.game.order_for(feast)
      is_filled = session.game.has_filled(feast)
      <li class.filled={is_filled}>
        <svg viewBox="-26 -30 52 52" aria-hidden="true">
          <Head customer={order.host} mood={if is_filled { 5 } else { 1 }}/>
        </svg>
        <span>{title_of(order)}</span>
        <b>
          if is_filled { "Filled" } else { "Missed" }
        </b>
      </li>
    }
  </ul>
}

view BestSeller(id: VarietyId) {
  variety = session.game.variety(id)
  earned = earned_by(session.game.sales, session.game.deliveries, id)

  <div class="best-seller">
    <CutBanana fruit={variety.fruit()} peel_hue={peel_hue(variety.genome)}/>
    <div>
      <h3>"Your best seller"</h3>
      <p class="name"><b>{variety.name}</b> <Beads sets={variety.genome}/></p>
      <p class="story">
        "{origin_of(variety)}. It earned {earned.with_commas()}, "
        if is_fertile(variety.genome) {
          "seeds and all."
        } else {
          "and will never have a seedling of its own."
        }
      </p>
    </div>
  </div>
}
