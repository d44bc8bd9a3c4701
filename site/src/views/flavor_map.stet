// A chart of sweetness against starch, which shows whose wishes a flavor is near.
import ../art/people { Head }
import ../rules/customers { Customer }
import ../rules/fruit { Flavor, top_level }

fn across(sweetness: Int) -> Int { 34 + sweetness * 28 }
fn down(starch: Int) -> Int { 180 - starch * 17 }

pub view FlavorMap(flavors: [Flavor], caption: Str) {
  <figure class="flavor-map">
    <svg viewBox="0 0 326 208" role="img" aria-label="A chart of sweetness and starch">
      <Axes/>
      for i, flavor in flavors key i {
        <circle class="mark" cx={across(flavor.sweetness)} cy={down(flavor.starch)} r="11"/>
      }
      for customer in Customer.all {
        <g
          class="wish-{customer.name}"
          transform="translate({across(customer.sweetness)} {down(customer.starch)})"
        >
          <g transform="scale(0.55)"><Head customer={customer}/></g>
          <text class="name" x="13" y="3">{customer.label}</text>
        </g>
      }
    </svg>
    <figcaption>{caption}</figcaption>
  </figure>
}

view Axes() {
  <path
    d="M{across(0)} {down(0)} H{across(top_level)} V{down(top_level)} H{across(0)}Z"
    fill="#f8f0db"
  />
  for level in 0..=top_level {
    <path
      class="rule"
      d="M{across(level)} {down(0)} V{down(top_level)} M{across(0)} {down(level)} H{across(top_level)}"
    />
    if level % 2 == 0 {
      <text x={across(level)} y={down(0) + 12}>"{level}"</text>
      <text x={across(0) - 9} y={down(level) + 3}>"{level}"</text>
    }
  }
  <text x={across(5)} y="205">"Sweetness"</text>
  <text transform="translate(10 {down(5)}) rotate(-90)">"Starch"</text>
}
