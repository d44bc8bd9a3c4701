// The panel beside the garden, for whichever bed is selected.
import icons { Icon }

import ../rules/game { clearing_cost, forager_fee }
import ../rules/moves { BedId, every_bed }
import ../rules/notebook { ancestors }
import ../session
import ./move_button { MoveButton }
import ./plant_card { PlantCard }
import ./recipe_mark { RecipeMark }
import ./sets { Beads }

pub view BedPanel() {
  bed = session.selected_bed

  <section class="bed-panel" aria-label="Selected bed" tabindex="-1">
    match session.game.beds[bed] {
      :planted(plant) => <PlantCard bed={bed} plant={plant}/>
      :empty => <EmptyBed bed={bed}/>
      :overgrown => <OvergrownBed bed={bed}/>
    }
  </section>
}

view EmptyBed(bed: BedId) {
  <hgroup>
    <h2>"An empty bed"</h2>
    <p>
      "Plant a seedling from a cross here, or a side shoot from any grown plant that has water."
    </p>
  </hgroup>
  <SeedlingChoices to={bed}/>
  <ShootChoices to={bed}/>
  <Forager to={bed}/>
}

view SeedlingChoices(to: BedId) {
  if session.game.tray.is_empty() { return }
  <h3>"In the seed tray"</h3>
  for id in session.game.tray {
    seedling = session.game.variety(id)
    flavor = seedling.known_flavor()
    <MoveButton
      label="Plant {seedling.name}"
      hint="About sweet {flavor.sweetness}, starch {flavor.starch}"
      refusal={session.game.refusal(:plant_seedling(id, to))}
      on.press={session.play(:plant_seedling(id, to))}
    >
      <Beads sets={seedling.genome}/>
      <RecipeMark genome={seedling.genome}/>
    </MoveButton>
  }
}

view ShootChoices(to: BedId) {
  donors = every_bed.filter(from => session.game.refusal(:plant_shoot(from, to)) is none)

  if donors.is_empty() { return }
  <h3>"Side shoots"</h3>
  for from in donors {
    variety = session.game.variety_in(from) else continue
    <MoveButton
      label="Copy {variety.name}"
      hint="A side shoot from bed {from + 1}"
      refusal={none}
      on.press={session.play(:plant_shoot(from, to))}
    >
      <Beads sets={variety.genome}/>
    </MoveButton>
  }
}

view Forager(to: BedId) {
  lost = List.filled_by(ancestors.size, id => id).filter(id => session.game.plants_of(id) == 0)

  if lost.is_empty() { return }
  <h3>"From the forager"</h3>
  for id in lost {
    ancestor = session.game.variety(id)
    <MoveButton
      label="Buy {ancestor.name} for {forager_fee}"
      hint="A wild shoot, fetched from the hills"
      refusal={session.game.refusal(:buy_ancestor(id, to))}
      on.press={session.play(:buy_ancestor(id, to))}
    >
      <Beads sets={ancestor.genome}/>
    </MoveButton>
  }
}

view OvergrownBed(bed: BedId) {
  <hgroup>
    <h2>"An overgrown bed"</h2>
    <p>"There's good soil under the lantana. A neighbor will clear it, for a price."</p>
  </hgroup>
  <MoveButton
    label="Clear it for {clearing_cost} coins"
    hint="Room for one more plant"
    refusal={session.game.refusal(:clear(bed))}
    on.press={session.play(:clear(bed))}
  >
    <Icon name={icons.shovel}/>
  </MoveButton>
}
