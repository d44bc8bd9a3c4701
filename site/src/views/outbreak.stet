// The news of a blight, before and when it arrives.
import widgets/dialog

import ../art/banana_plant { BananaPlant }
import ../art/ground { Soil }
import ../rules/blight { Blight, rumor_in }
import ../rules/genetics { Genome }
import ../rules/moves { every_bed }
import ../rules/notebook { ancestor_with }
import ../rules/plant { Damage, Plant, worst_damage }
import ../session
import ./sets { Beads }

pub view Rumor() {
  blight = rumor_in(session.game.month) else return

  <span class="rumor">
    "{blight.label} is {(blight.arrives - session.game.month).with_noun("month", "months")} away"
  </span>
}

pub view Outbreak(blight: Blight) {
  valley = session.game.valley()
  shield = valley.shield(blight)
  ancestor = ancestor_with(shield)
  genomes = every_bed.filter_map(bed => session.game.genome_in(bed))
  sick = genomes.count(genome => not valley.resists(genome, blight))

  <dialog.AlertDialog aria-label="Leaf blight" on.close={session.close_overlay()}>
    <div class="outbreak">
      <h2>"{blight.label} came with the rain"</h2>
      <div class="specimens">
        <Specimen
          blight={blight}
          genome={ancestor.genome}
          damage={worst_damage}
          caption="Without {shield.label}"
        />
        <Specimen
          blight={blight}
          genome={ancestor.genome}
          damage={0}
          caption="With {shield.label}"
        />
      </div>
      <p>
        <b class="toll">
          "It has struck {sick} of your {genomes.size.with_noun("plant", "plants")}."
        </b>
        " A sick plant lives on and can still breed if it's fertile, but its bunch shrinks to one hand. Its side shoots are just as weak, and the blight is here to stay."
      </p>
      <p class="hope">
        <Beads sets={[shield]}/>
        <span>"Only the {shield.label} set resists it, and that comes from {ancestor.name}."</span>
      </p>
    </div>
    <div class="dialog-buttons">
      <button class="primary" on.click={session.close_overlay()}>"See the damage"</button>
    </div>
  </dialog.AlertDialog>
}

view Specimen(blight: Blight, genome: Genome, damage: Damage, caption: Str) {
  <figure>
    <svg viewBox="-100 -168 200 196" aria-hidden="true">
      <Soil water={2}/>
      <BananaPlant
        plant={Plant { variety: 0, stage: :ripe, damage }}
        genome={genome}
        blights={[blight]}
      />
    </svg>
    <figcaption>{caption}</figcaption>
  </figure>
}
