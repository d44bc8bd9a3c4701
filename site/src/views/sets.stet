// Chromosome sets, as small beads or large cards, and the traits that they give a plant.
import ../rules/blight { Blight, blights_in }
import ../rules/genetics { ChromosomeSet, Genome, is_fertile }
import ../session

table color_of(set: ChromosomeSet) -> Literal {
  :honey  => "#ffc233"
  :nectar => "#ff9f6b"
  :stone  => "#b4bcc6"
  :moss   => "#7fbf8a"
  :flour  => "#f4efe4"
  :butter => "#fff08a"
  :yam    => "#c9a8f0"
  :clay   => "#e58f7c"
  :toffee => "#d6a465"
  :plum   => "#f293c4"
  :lime   => "#c2e85c"
  :reed   => "#7fd3dc"
}

// Nobody knows which set resists a blight until it has arrived.
fn known_resistance(set: ChromosomeSet) -> Blight? {
  blights_in(session.game.month).first_where(blight => session.game.valley().shield(blight) == set)
}

pub view Beads(sets: [ChromosomeSet]) {
  <span
    class="beads"
    role="img"
    aria-label="{sets.size.with_noun("set", "sets")}: {sets.map(set => set.label).join(", ")}"
  >
    for i, set in sets key i {
      <span class="bead" style.background-color={color_of(set)}>
        {set.label[..1]}
        if known_resistance(set) is some(blight) { <Shield blight={blight}/> }
      </span>
    }
  </span>
}

pub view Shield(blight: Blight) {
  <svg class="shield against-{blight.name}" viewBox="0 0 12 14" aria-hidden="true">
    <path d="M6 1 L11 3 V7 Q11 11 6 13 Q1 11 1 7 V3Z"/>
  </svg>
}

pub view SetCards(sets: [ChromosomeSet]) {
  <ul class="set-cards" aria-label="Chromosome sets">
    for i, set in sets key i {
      <li>
        <Chromosomes set={set}/>
        <b>
          {set.label}
          if known_resistance(set) is some(blight) { <Shield blight={blight}/> }
        </b>
        <small>"sweet {set.sweetness}"</small>
        <small>"starch {set.starch}"</small>
      </li>
    }
  </ul>
}

view Chromosomes(set: ChromosomeSet) {
  shape = "M5 4 Q15 15 5 28 M15 4 Q5 15 15 28 M23 8 Q32 15 23 28 M32 8 Q23 15 32 28 M40 13 Q48 20 40 28 M48 13 Q40 20 48 28"

  <svg viewBox="0 0 53 32" width="46" fill="none" stroke-linecap="round" aria-hidden="true">
    <path d={shape} stroke="#5a452e" stroke-width="6"/>
    <path d={shape} stroke={color_of(set)} stroke-width="4"/>
  </svg>
}

pub view Traits(genome: Genome) {
  <p class="traits">
    if is_fertile(genome) {
      <span class="trait">"{genome.size} sets: seedy, can breed"</span>
    } else {
      <span class="trait golden">"3 sets: seedless, can't breed"</span>
    }
    for blight in blights_in(session.game.month) {
      if session.game.valley().resists(genome, blight) {
        <span class="trait good"><Shield blight={blight}/> "Resists {blight.label}"</span>
      } else {
        <span class="trait bad">"Catches {blight.label}"</span>
      }
    }
  </p>
}
