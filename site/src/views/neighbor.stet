// Puts Leela's advice into words.
import ../art/people { Head }
import ../rules/advice { Advice, advise }
import ../rules/calendar { last_month }
import ../rules/game { forager_fee }
import ../rules/market { land_price }
import ../rules/notebook { ancestor_with }
import ../session

const small_talk: List<Text> = [
  "No one banana pleases everybody. Grow a sweet one and a starchy one.",
  "Four sets crossed with four give four. That's how to get Toffee and Butter into one parent.",
  "A dry plant stops growing, but it never dies. Save your cans for the ones that pay.",
  "A plant won't start its next bunch until you sell or deliver the ripe one.",
  "A fertile child can stand in for both its parents and save you a bed. It has only half their sets, mind.",
]

pub view Neighbor() {
  <section class="neighbor" aria-label="Advice">
    <svg viewBox="-22 -27 44 44" aria-hidden="true"><Head customer={:leela}/></svg>
    <div>
      <h3>"Leela, from next door"</h3>
      <p class="advice" aria-live="polite">{in_words(advise(session.game))}</p>
    </div>
  </section>
}

fn in_words(advice: Advice) -> Text {
  match advice {
    :taste_first => "Have {land_price.with_commas()} coins after {last_month} months, and this land is yours. First see what you've got: press Taste on a ripe plant."
    :sell_first(true) => "Delicious, apart from the gravel. Sell the bunch to whoever offers most."
    :sell_first(false) => "Delicious, and not one seed! Sell the bunch to whoever offers most."
    :cross =>
      "Nobody pays much for seeds. Pick a plant with two sets, and Cross it with one that has four."
    :cross_next_month => "That wasn't the seedling you need. You can cross again next month."
    :plant_seedling => "There's a seedless one in your seed tray that's worth a bed, even if you have to dig something up."
    :plant_parent(id) => "{session.game.variety(id).name}, in your seed tray, is the parent that you're missing. Plant it before your next cross."
    :cross_for_shields(grows_seedless: true) => "Your seedless plants can't breed their way out. Go back to the seedy ones, and cross for three sets with every shield."
    :cross_for_shields(grows_seedless: false) =>
      "Blight has come. Cross your seedy plants for three sets with every shield."
    :buy_parent(:with_sets(sets)) => "A seedless banana needs a parent with {sets} sets. Pick an empty bed to see what you can get."
    :buy_parent(:with_shield(set)) => "None of your fertile plants has the {set.label} set. Pick an empty bed: the forager sells {ancestor_with(set).name} for {forager_fee}."
    :skip_the_forager => "The forager's fee is unlikely to pay this late. Sell what you have."
    :beware(blight) =>
      "They have {blight.label} in the next valley. I wouldn't dig up any wild plants just now."
    :water => "A seedless plant is dry, and won't grow. Press its drops to water it."
    :wait => "Now it needs time. Keep a drop of water in its bed, and press Next month."
    :spread(id) => "{session.game.variety(id).name} is doing well, but it will never be a parent. If it sells well, copy it with side shoots."
    :wind_down if session.open_order is not none =>
      "It's too late to breed a new crop. Sell or deliver every bunch you can."
    :wind_down => "It's too late to breed a new crop. Sell every bunch you can."
    :farewell =>
      "That's the last of the chips. In another valley, other sets may hold the resistance."
    :chat => small_talk[session.game.month % small_talk.size]
  }
}
