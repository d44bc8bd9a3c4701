// Chromosome sets, as a row of lettered beads.
import ../rules/blight { Blight, blights_in }
import ../rules/genetics { ChromosomeSet }
import ../session

pub table color_of(set: ChromosomeSet) -> Literal {
  :honey  => "#ffc233"
  :nectar => "#ff9f6b"
  :stone  => "#b4bcc6"
  :moss   => "#7fbf8a"
  :flour  => "#f4efe4"
  :butter => "#fff08a"
  :yam    => "#c9a8f0"
  :clay   => "#e58f7c"
  :toffee => "#d6a465"
  :plum   => "#f293c4"
  :lime   => "#c2e85c"
  :reed   => "#7fd3dc"
}

// Nobody knows which set resists a blight until it has arrived.
pub fn known_resistance(set: ChromosomeSet) -> Blight? {
  blights_in(session.game.month).first_where(blight => session.game.valley().shield(blight) == set)
}

pub view Beads(sets: [ChromosomeSet]) {
  <span
    class="beads"
    role="img"
    aria-label="{sets.size.with_noun("set", "sets")}: {sets.map(set => set.label).join(", ")}"
  >
    for i, set in sets key i {
      <span class="bead" style.background-color={color_of(set)}>
        {set.label[..1]}
        if known_resistance(set) is some(blight) { <Shield blight={blight}/> }
      </span>
    }
  </span>
}

pub view Shield(blight: Blight) {
  <svg class="shield against-{blight.name}" viewBox="0 0 12 14" aria-hidden="true">
    <path d="M6 1 L11 3 V7 Q11 11 6 13 Q1 11 1 7 V3Z"/>
  </svg>
}
