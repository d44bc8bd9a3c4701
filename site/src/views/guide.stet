// How to play.
import widgets/shortcuts

import ../keys
import ../rules/calendar { Weather, last_month }
import ../rules/customers { coins_a_hand }
import ../rules/feasts { Feast }
import ../rules/game { cans_a_month, tip_for_something_new }
import ../rules/genetics { Genome, cross }
import ../rules/market { land_price }
import ../rules/notebook { ancestors }
import ./sets { Beads }

pub view Guide() {
  <div class="guide">
    <article>
      <h2>"Breed"</h2>
      <p>
        "A seedling gets half of each parent's chromosome sets, picked at random. Its flavor is their average, give or take a point, so taste it."
      </p>
      <Example mother={ancestors[0].genome} father={ancestors[1].genome} outcome="seedy"/>
      <Example mother={ancestors[2].genome} father={ancestors[3].genome} outcome="seedy"/>
      <Example
        mother={ancestors[0].genome}
        father={ancestors[2].genome}
        outcome="seedless, and sterile"
      />
    </article>
    <article>
      <h2>"Grow"</h2>
      <p>
        "A seedling fruits in three months and a side shoot in two, and each fruits again two months after you sell or deliver its bunch."
      </p>
      <p>
        "A dry plant won't grow, cross or give a shoot. You have {cans_a_month} cans a month, and each fills a bed."
      </p>
      <ul>
        for weather in Weather.all { <li>{weather.effect}</li> }
      </ul>
    </article>
    <article>
      <h2>"Sell"</h2>
      <p>
        "Four regulars come each month, and each buys one bunch. The nearer its flavor is to their wish, the more stars they give. Seeds cost two stars, and a dozen or more cost three."
      </p>
      <p>
        "A hand of bananas fetches from {coins_a_hand(1)} coin for one star to {coins_a_hand(5)} for five. End month {last_month} with {land_price.with_commas()} coins to buy the land."
      </p>
      <p class="about-tips">
        "The first time that you sell a regular a fruit that they give five stars, they add a tip of {tip_for_something_new} coins, whatever the bunch's size. Each regular has their own first time. A fruit isn't new if they've bought one with the same sweetness, starch and seeds, whatever its name, sets or parents. A delivery to a feast earns no tip, and doesn't use one up. In an older save, every sale counts as a first time, and you keep any tips."
      </p>
    </article>
    <article>
      <h2>"Survive"</h2>
      <p>
        "Leaf blight shrinks a bunch from six hands to one. Just one chromosome set resists each blight, and you won't know which until it comes."
      </p>
      <p>
        "Side shoots are exact copies, so they all sicken together. Every bed that you leave to a seedy ancestor is insurance."
      </p>
    </article>
    <article class="about-feasts">
      <h2>"Fill the feasts"</h2>
      <p>
        "Three regulars will each order bananas for a feast. Deliver any ripe, tasted bunch that the host gives five stars, even when they aren't at the stall. It earns their usual price, and the one that fills the order also wins the prize."
      </p>
      <ul>
        for feast in Feast.all {
          <li>
            "{feast.label}: {feast.hands_wanted} hands in months {feast.opens} to {feast.closes}, for a prize of {feast.prize}."
          </li>
        }
      </ul>
      <p>
        "If you miss an order, you keep what its bunches earned. Fill all three and buy the land, and you're a Master Breeder."
      </p>
    </article>
    <article>
      <h2>"Follow a recipe"</h2>
      <p>
        "Each host gives a recipe: three sets that earn their five stars, and resist every blight that has come. A plant with those sets is marked Recipe, and one that could be its parent is marked Parent. Cross a Parent that has two sets with one that has four."
      </p>
      <p>
        "The wedding's recipe takes two generations. First cross {ancestors[2].name} with {ancestors[3].name}, for a Parent with a set from each."
      </p>
    </article>
    <article class="keys wide-only">
      <h2>"Keys"</h2>
      <shortcuts.Sheet commands={keys.commands}/>
    </article>
  </div>
}

view Example(mother: Genome, father: Genome, outcome: Str) {
  child = cross(mother, father, 0, 0) else return

  <p class="example">
    <Beads sets={mother}/> "×" <Beads sets={father}/> "→" <Beads sets={child}/> <b>{outcome}</b>
  </p>
}
