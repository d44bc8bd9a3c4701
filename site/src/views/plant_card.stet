// All that's known of one plant, and what can be done with it.
import icons { Icon }

import ../rules/genetics { is_fertile }
import ../rules/marks { mark_for }
import ../rules/moves { BedId, Move }
import ../rules/notebook { Variety }
import ../rules/plant { Plant }
import ../session
import ./flavor { FlavorBars }
import ./flavor_map { FlavorMap }
import ./move_button { MoveButton }
import ./order_card { DeliverButton }
import ./phrases { origin_of }
import ./roadside { Offers }
import ./sets { Traits, SetCards }

pub view PlantCard(bed: BedId, plant: Plant) {
  variety = session.game.variety(plant.variety)

  <hgroup>
    <h2>{variety.name}</h2>
    <p>"{origin_of(variety)} · {plant.stage.label}"</p>
  </hgroup>
  <SetCards sets={variety.genome}/>
  <Traits genome={variety.genome}/>
  <FlavorBars variety={variety}/>
  <div class="moves">
    <MoveButton
      label="Cross"
      hint="Choose a partner"
      refusal={if is_fertile(variety.genome) { none } else { :sterile }}
      on.press={session.show(:crossing(bed))}
    >
      <Icon name={icons.flower}/>
    </MoveButton>
    <ShootButton from={bed}/>
    <MoveButton
      label="Dig up"
      hint="Free this bed"
      refusal={session.game.refusal(:dig_up(bed))}
      on.press={session.dig_up(bed)}
    >
      <Icon name={icons.shovel}/>
    </MoveButton>
  </div>
  <DeliverButton bed={bed}/>
  <Offers bed={bed}/>
  <FlavorMap
    flavors={[variety.known_flavor()]}
    caption="{about_the_ring(variety)} Those nearest to it pay most."
    is_guess={not variety.is_tasted}
  />
}

fn about_the_ring(variety: Variety) -> Text {
  if variety.is_tasted { return "The ring is this fruit." }
  guess = "The ring is only a guess, until you taste it."
  if session.open_order is some(order) and mark_for(variety.genome, order.recipe) == :recipe {
    return "{guess} It has the recipe, so its fruit will be in the diamond."
  }

  guess
}

view ShootButton(from: BedId) {
  // With no bed free, the shoot is aimed at its parent's, and the rules say that there's no room.
  move = Move.plant_shoot(from, session.game.empty_bed() else from)

  <MoveButton
    label="Side shoot"
    hint="Plant a copy"
    refusal={session.game.refusal(move)}
    on.press={session.play(move)}
  >
    <Icon name={icons.sprout}/>
  </MoveButton>
}
