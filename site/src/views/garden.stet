// The eight beds.
import icons { Icon }

import ../art/banana_plant { BananaPlant }
import ../art/ground { Soil, Spade, Weeds }
import ../rules/blight { blights_in }
import ../rules/game { cans_a_month, clearing_cost }
import ../rules/moves { BedId, bed_count }
import ../rules/plant { Plant, full_water }
import ../session
import ./outbreak { Rumor }
import ./recipe_mark { RecipeMark }
import ./sets { Beads }

pub view Garden() {
  <section class="garden" aria-label="Garden">
    <div class="tools">
      <p class="barrel">
        <Drops filled={session.game.cans} of={cans_a_month}/>
        "{session.game.cans.with_noun("can", "cans")} of water left"
      </p>
      <Rumor/>
      <Buttons/>
    </div>
    <ol class="beds">
      for bed in 0..bed_count { <BedPlot bed={bed}/> }
    </ol>
  </section>
}

view Buttons() {
  <div class="buttons">
    if not session.game.tray.is_empty() {
      <button class="small" on.click={session.show(:tray)}>
        <Icon name={icons.sprout}/> "Seed tray ({session.game.tray.size})"
      </button>
    }
    <button class="small" disabled={not session.can_undo} on.click={session.take_back()}>
      <Icon name={icons.undo_2}/> "Undo"
    </button>
    <a class="button small" href="#almanac"><Icon name={icons.book_open}/> "Almanac"</a>
    <button class="small" on.click={await session.offer_new_game()}>"New game"</button>
  </div>
}

fn choose(bed: BedId) {
  session.select(bed)
  Window.scroll_into_view("panel-top")
}

view BedPlot(bed: BedId) {
  <li class="bed" id="bed-{bed + 1}" tabindex="-1">
    <button class="plain plot" aria-pressed={bed == session.selected_bed} on.click={choose(bed)}>
      <span class="bed-number">"{bed + 1}"</span>
      match session.game.beds[bed] {
        :planted(plant) => <Planted plant={plant}/>
        :empty => <Unplanted title="Empty bed" note="Ready to plant">
          <Soil water={1}/><Spade/>
        </Unplanted>
        :overgrown => <Unplanted title="Overgrown" note="{clearing_cost} coins to clear">
          <Weeds/>
        </Unplanted>
      }
    </button>
    if session.game.plant_in(bed) is some(plant) {
      <button
        class="plain water"
        class.needed={plant.is_thirsty()}
        aria-label="Water bed {bed + 1}"
        on.click={session.play(:water(bed))}
      >
        <Drops filled={plant.water} of={full_water}/>
      </button>
    }
    if session.game.refusal(:taste(bed)) is none {
      <button class="plain taste" aria-label="Taste bed {bed + 1}" on.click={session.taste(bed)}>
        "Taste"
      </button>
    }
  </li>
}

view Planted(plant: Plant) {
  variety = session.game.variety(plant.variety)
  blights = blights_in(session.game.month)
    .filter(blight => not session.game.valley().resists(variety.genome, blight))

  <Picture>
    <Soil water={plant.water}/>
    <BananaPlant key={plant.variety} plant={plant} genome={variety.genome} blights={blights}/>
  </Picture>
  <span class="tag" class.ripe={plant.stage == :ripe}>
    <b>{variety.name}</b>
    <small>{progress_of(plant)}</small>
    <Beads sets={variety.genome}/>
  </span>
  <RecipeMark genome={variety.genome}/>
}

view Unplanted(title: Str, note: Str, children: view()) {
  <Picture>children()</Picture>
  <span class="tag vacant"><b>{title}</b><small>{note}</small></span>
}

view Picture(children: view()) {
  <svg class="picture" viewBox="-100 -168 200 192" aria-hidden="true">children()</svg>
}

view Drops(filled: Int, of: Int) {
  <span class="drops">
    for drop in 0..of {
      <span class="drop" class.full={drop < filled}><Icon name={icons.droplet}/></span>
    }
  </span>
}

fn progress_of(plant: Plant) -> Text {
  if plant.stage == :ripe { return "Ripe, {plant.hands().with_noun("hand", "hands")}" }
  if plant.is_thirsty() { return "Too dry to grow" }
  "Ripe in {plant.stage.months_to_fruit.with_noun("month", "months")}"
}
