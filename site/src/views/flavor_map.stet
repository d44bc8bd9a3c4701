// A chart of sweetness against starch, which shows whose wishes a flavor is near.
import ../art/people { Head }
import ../rules/customers { Customer }
import ../rules/fruit { Flavor, top_level }
import ../session
import ./phrases { title_of }

// A ring can be on any point, so the rows are far enough apart for a name to go between two rings.
const step = 28
const ring_radius = 7.5

fn across(sweetness: Int) -> Int { 34 + sweetness * step }
fn down(starch: Int) -> Int { 290 - starch * step }

pub view FlavorMap(flavors: [Flavor], caption: Str, is_guess: Bool = false) {
  order = session.open_order

  <figure class="flavor-map">
    <svg viewBox="0 0 326 322" role="img" aria-label="A chart of sweetness and starch">
      <Axes/>
      if order is some(open) { <FiveStars wish={open.host.wish()}/> }
      for customer in Customer.all {
        <g
          class="wish-{customer.name}"
          class.host={order?.host == customer}
          transform="translate({across(customer.sweetness)} {down(customer.starch)})"
        >
          <g transform="scale(0.42)"><Head customer={customer}/></g>
          <text class="name" y="17">{customer.label}</text>
        </g>
      }
      for i, flavor in flavors key i {
        <circle
          class="ring"
          class.guess={is_guess}
          cx={across(flavor.sweetness)}
          cy={down(flavor.starch)}
          r={ring_radius}
        />
      }
    </svg>
    <figcaption>
      {caption}
      if order is some(open) {
        <b>"{title_of(open)} takes seedless fruit in the diamond."</b>
      }
    </figcaption>
  </figure>
}

// The flavors within a point of a wish.
view FiveStars(wish: Flavor) {
  <path
    class="five-stars"
    d="M{across(wish.sweetness - 1)} {down(wish.starch)} l{step} -{step} l{step} {step} l-{step} {step}Z"
  />
}

view Axes() {
  <path
    d="M{across(0)} {down(0)} H{across(top_level)} V{down(top_level)} H{across(0)}Z"
    fill="#f8f0db"
  />
  for level in 0..=top_level {
    <path
      class="rule"
      d="M{across(level)} {down(0)} V{down(top_level)} M{across(0)} {down(level)} H{across(top_level)}"
    />
    if level % 2 == 0 {
      <text x={across(level)} y={down(0) + 18}>"{level}"</text>
      <text x={across(0) - 15} y={down(level) + 3}>"{level}"</text>
    }
  }
  <text x={across(5)} y="319">"Sweetness"</text>
  <text transform="translate(8 {down(5)}) rotate(-90)">"Starch"</text>
}
