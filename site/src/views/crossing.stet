// Choosing a father for a cross, with a forecast of the seedlings.
import widgets/dialog

import ../rules/blight { blights_in }
import ../rules/forecast { likely_flavors, percent_marked, percent_resisting }
import ../rules/genetics { Genome, is_fertile, possible_children }
import ../rules/moves { BedId, every_bed }
import ../session
import ./flavor_map { FlavorMap }
import ./sets { Beads }

pub view Crossing(mother: BedId) {
  var father = suggested_father(mother)

  variety = session.game.variety_in(mother) else return

  <dialog.Dialog class="roomy" aria-label="Make a cross" on.close={session.close_overlay()}>
    <hgroup>
      <h2>"Cross {variety.name} " <Beads sets={variety.genome}/> " with…"</h2>
      <p>"You can make one cross a month. Its three seedlings replace any in the seed tray."</p>
    </hgroup>
    if @father is some(father) {
      <div class="bench">
        <div class="partners" role="radiogroup" aria-label="The other parent">
          for bed in partners_of(mother) {
            <Partner bed={bed} is_chosen={bed == father} on.choose={@father = bed}/>
          }
        </div>
        <Forecast mother={mother} father={father}/>
      </div>
    } else {
      <p>"A cross takes two plants, and this is your only one. Its own side shoot would do."</p>
    }
    <div class="dialog-buttons">
      if @father is some(father) { <Pollinate mother={mother} father={father}/> }
      <button on.click={session.close_overlay()}>"Not now"</button>
    </div>
  </dialog.Dialog>
}

fn partners_of(mother: BedId) -> List<BedId> {
  every_bed.filter(bed => bed != mother and session.game.plant_in(bed) is not none)
}

// Prefers a partner that's ready, and then one that would give seedless fruit.
fn suggested_father(mother: BedId) -> BedId? {
  partners_of(mother).min_by(
    bed => (
      session.game.refusal(:cross(mother, bed)) is not none,
      (sets_in(mother) + sets_in(bed)) != 6,
    )
  )
}

fn sets_in(bed: BedId) -> Int { session.game.genome_in(bed)?.size else 0 }

view Partner(bed: BedId, is_chosen: Bool, on.choose) {
  variety = session.game.variety_in(bed) else return

  <label class="partner" class.sterile={not is_fertile(variety.genome)}>
    <input
      type="radio"
      name="partner"
      id="partner-{bed + 1}"
      checked={is_chosen}
      autofocus={is_chosen}
      on.change={on.choose()}
    />
    <span><b>{variety.name}</b> " bed {bed + 1}"</span>
    <Beads sets={variety.genome}/>
  </label>
}

view Forecast(mother: BedId, father: BedId) {
  hers = session.game.genome_in(mother) else return
  his = session.game.genome_in(father) else return
  children = possible_children(hers, his)

  <div class="outlook">
    if children.first() is some(child) {
      <p class="sum" class.seedless={not is_fertile(child)}>
        <b>"Half of {hers.size} + half of {his.size} = {child.size} sets"</b>
        if is_fertile(child) {
          "Seedy, but it can be a parent."
        } else {
          "Seedless, and the end of its line."
        }
      </p>
      <Odds seedlings={children}/>
      <RecipeOdds seedlings={children}/>
      <FlavorMap
        flavors={likely_flavors(children)}
        caption="Each ring is a likely flavor for a seedling."
      />
    } else {
      <p class="sum">
        <b>"Half of 3 isn't a whole number of sets"</b>
        "A seedless plant has no good pollen or eggs. It spreads only by side shoots."
      </p>
      <FlavorMap flavors={[]} caption="There would be no seedlings."/>
    }
  </div>
}

view Odds(seedlings: [Genome]) {
  blights = blights_in(session.game.month)
  valley = session.game.valley()

  if blights.is_empty() { return }
  <ul class="odds" aria-label="Each seedling's chances">
    for blight in blights {
      <li><b>"{percent_resisting(seedlings, valley, [blight])}%"</b> " resist {blight.label}"</li>
    }
    if blights.size > 1 {
      <li><b>"{percent_resisting(seedlings, valley, blights)}%"</b> " resist both"</li>
    }
  </ul>
}

view RecipeOdds(seedlings: [Genome]) {
  order = session.open_order else return
  verb = if seedlings.all(seedling => is_fertile(seedling)) {
    "could be a parent of"
  } else {
    "have"
  }

  <p class="recipe-odds">
    <b>"{percent_marked(seedlings, order.recipe)}%"</b>
    " "
    <span>"{verb} the {order.feast.name}'s recipe"</span>
  </p>
}

view Pollinate(mother: BedId, father: BedId) {
  refusal = session.game.refusal(:cross(mother, father))

  if refusal is some(found) { <p role="status">{found.reason}</p> }
  for bed in [mother, father] {
    plant = session.game.plant_in(bed) else continue
    if refusal == :thirsty and plant.is_thirsty() {
      <button on.click={session.play(:water(bed))}>
        "Water {session.game.variety(plant.variety).name}"
      </button>
    }
  }
  <button class="primary" disabled={refusal is not none} on.click={session.cross(mother, father)}>
    "Pollinate"
  </button>
}
