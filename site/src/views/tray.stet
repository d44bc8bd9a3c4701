// The seedlings of the latest cross.
import widgets/dialog

import ../art/banana_plant { BananaPlant }
import ../rules/customers { keenest_on }
import ../rules/genetics { ChromosomeSet }
import ../rules/notebook { VarietyId }
import ../rules/plant { Plant }
import ../session
import ./flavor { FlavorBars }
import ./recipe_mark { RecipeMark }
import ./sets { Beads, Traits }

pub view Tray() {
  <dialog.Dialog class="roomy" aria-label="Seed tray" on.close={session.close_overlay()}>
    <hgroup>
      <h2>"Three seeds came up"</h2>
      <p>
        "Each has half the sets of each parent. They'll keep in the tray until your next cross."
      </p>
    </hgroup>
    <ul class="brood" tabindex="-1">
      for id in session.game.latest_seedlings() { <Seedling id={id}/> }
    </ul>
    <div class="dialog-buttons">
      if session.game.empty_bed() is none and not session.game.tray.is_empty() {
        <p role="status">"There's no empty bed. To plant more, dig something up or clear a bed."</p>
      }
      <button on.click={session.close_overlay()}>"Back to the garden"</button>
    </div>
  </dialog.Dialog>
}

view Seedling(id: VarietyId) {
  variety = session.game.variety(id)
  parents = variety.parents else return
  split = session.game.variety(parents.mother).genome.size / 2

  <li class="seedling">
    <svg viewBox="-45 -62 90 86" aria-hidden="true">
      <g class="sprout">
        <BananaPlant
          plant={Plant { variety: id, stage: :seedling }}
          genome={variety.genome}
          blights={[]}
        />
      </g>
      <path d="M-15 4 H15 L11 23 H-11Z" fill="#b85f38"/>
      <rect x="-18" y="-2" width="36" height="8" rx="2" fill="#d2774a"/>
    </svg>
    <b class="name">{variety.name}</b>
    <RecipeMark genome={variety.genome}/>
    <Inheritance sets={variety.genome[..split]} parent={parents.mother}/>
    <Inheritance sets={variety.genome[split..]} parent={parents.father}/>
    <FlavorBars variety={variety}/>
    <p class="fans">
      "Likeliest fans: {keenest_on(variety.known_flavor()).map(fan => fan.label).join(" and ")}"
    </p>
    <Traits genome={variety.genome}/>
    <PlantButton id={id}/>
  </li>
}

view Inheritance(sets: [ChromosomeSet], parent: VarietyId) {
  <p class="half">"From {session.game.variety(parent).name}" <Beads sets={sets}/></p>
}

view PlantButton(id: VarietyId) {
  fn plant() {
    bed = session.game.empty_bed() else return
    if session.play(:plant_seedling(id, bed)) { session.select(bed) }
  }

  is_waiting = session.game.tray.has(id)

  <button
    class="primary"
    disabled={not is_waiting or session.game.empty_bed() is none}
    on.click={plant()}
  >
    if is_waiting { "Plant {session.game.variety(id).name}" } else { "Planted" }
  </button>
}
