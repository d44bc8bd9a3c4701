// The stall, and this month's customers.
import ../art/people { Person }
import ../art/scenery { ChipStall, Landscape }
import ../rules/calendar { weather_in }
import ../rules/customers { Customer, Stars }
import ../rules/game { Sale, Tip }
import ../rules/market { Offer, best_offer, offer_for }
import ../rules/moves { BedId }
import ../session
import ./flavor { StarRating }

pub view Roadside() {
  is_seedless =
    session.game.notebook.varieties.any(variety => variety.is_tasted and variety.fruit().seeds == 0)

  <section class="roadside" aria-label="Chip stall">
    <Landscape weather={weather_in(session.game.month)}/>
    <div class="pitch"><ChipStall is_seedless={is_seedless}/></div>
    <ul key={session.game.month} class="queue" aria-label="This month's customers" tabindex="-1">
      for customer in session.game.customers() { <Buyer customer={customer}/> }
    </ul>
  </section>
}

fn stars_for(sale: Sale) -> Stars {
  sale.customer.stars(session.game.variety(sale.variety).fruit())
}

table remark(stars: Stars, has_seeds: Bool, has_tipped: Bool) -> Str {
  1 | true | _    => "Ow, my tooth!"
  _ | true | _    => "Tasty, but those seeds!"
  5 | _    | true => "That's new, and it's perfect!"
  5 | _    | _    => "That's perfect!"
  4 | _    | _    => "Lovely. Very nearly it."
  3 | _    | _    => "Not bad at all."
  _ | _    | _    => "Not to my taste."
}

view Buyer(customer: Customer) {
  purchase = session.game.sale_to(customer)

  <li class="buyer" id="buyer-{customer.name}">
    <div class="bubble" class.served={purchase is not none}>
      if purchase is some(sale) {
        has_seeds = session.game.variety(sale.variety).fruit().seeds > 0
        <q>{remark(stars_for(sale), has_seeds, sale.tip > 0)}</q>
        <span class="paid">
          <StarRating stars={stars_for(sale)}/> " +{sale.coins}" <PlusTip tip={sale.tip}/>
        </span>
      } else {
        <q>{customer.craving}</q>
        <small class="wish">"sweet {customer.sweetness}, starch {customer.starch}"</small>
        if best_offer(session.game, customer) is some(offer) {
          <SellButton customer={customer} offer={offer} title="Sell {offer.name}"/>
        }
      }
    </div>
    <div class="who">
      <Person customer={customer} mood={purchase.map(sale => stars_for(sale)) else 3}/>
      <span><b>{customer.label}</b> <small>{customer.role}</small></span>
    </div>
  </li>
}

// What each waiting customer would pay for one bed's bunch.
pub view Offers(bed: BedId) {
  offers = session.game.customers()
    .filter_map(customer => (customer, try offer_for(session.game, bed, customer)))

  if offers.is_empty() { return }
  <div class="offers">
    for (customer, offer) in offers key customer {
      <SellButton customer={customer} offer={offer} title="Sell to {customer.label}"/>
    }
  </div>
}

view SellButton(customer: Customer, offer: Offer, title: Str) {
  <button class="plain sell" on.click={session.sell(customer, offer)}>
    <b>{title}</b>
    <span class="price">
      <StarRating stars={offer.stars}/> " {offer.coins.with_noun("coin", "coins")}"
      <PlusTip tip={offer.tip}/>
    </span>
  </button>
}

view PlusTip(tip: Tip) {
  if tip > 0 { " " <span class="tip">"+ {tip} tip"</span> }
}
