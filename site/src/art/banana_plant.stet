// A banana plant. It's drawn upward from (0, 0), and is about 200 wide and 170 tall.
import ../rules/blight { Blight }
import ../rules/genetics { ChromosomeSet, Genome }
import ../rules/plant { Plant, Stage }

// `side` is 1 for a leaf on the right, and -1 for one on the left.
data LeafPose { side: F64, lift: Int, size: F64 }

const crown = [
  LeafPose { side: 1.0, lift: 58, size: 0.8 },
  LeafPose { side: -1.0, lift: 50, size: 0.88 },
  LeafPose { side: 1.0, lift: 20, size: 0.98 },
  LeafPose { side: -1.0, lift: 14, size: 0.96 },
  LeafPose { side: -1.0, lift: -20, size: 0.78 },
  LeafPose { side: 1.0, lift: -12, size: 0.84 },
]

// The places on a leaf where blight shows, in the order that it reaches them.
const lesions = [
  (62, -18), (34, -3), (78, -2), (40, -20), (57, -3), (24, -14), (74, -12), (50, -23), (22, -3),
]

table size_at(stage: Stage) -> F64 {
  :seedling => 0.36
  :young    => 0.64
  else      => 1.0
}

table leaves_at(stage: Stage) -> Int {
  :seedling => 3
  :young    => 4
  else      => 6
}

table peel_tint(set: ChromosomeSet) -> Int {
  :plum           => -45
  :toffee         => 5
  :clay           => 35
  :moss or :stone => 68
  else            => 48
}

// A peel's color comes from its sets, so that a plant and its shoots look alike.
pub fn peel_hue(genome: Genome) -> Int { genome.sum(set => peel_tint(set)) / genome.size }

pub view BananaPlant(plant: Plant, genome: Genome, blights: [Blight]) {
  <g
    class="plant damage-{plant.damage}"
    class.thirsty={plant.is_thirsty()}
    style.scale="{size_at(plant.stage)}"
  >
    <path class="stem" d="M-11 0 Q-7 -50 -4 -98 H4 Q7 -50 11 0 Q0 5 -11 0Z"/>
    <path
      class="sheath"
      d="M-11 0 Q-9 -25 -7.5 -44 Q-2 -18 5 2 Q-4 4 -11 0Z M10 -8 Q8 -40 6 -66 Q0 -40 -1 -26Z"
    />
    <g transform="translate(0 -96)">
      <g class="crown">
        for i, pose in crown[..leaves_at(plant.stage)] key i {
          droop = if plant.is_thirsty() { 42 } else { 0 }
          <g transform="scale({pose.side * pose.size} {pose.size})">
            <g class="leaf" style.rotate="{droop - pose.lift}deg">
              <Leaf damage={plant.damage} blights={blights}/>
            </g>
          </g>
        }
      </g>
      if plant.stage is :flowering | :ripe {
        <Bunch hands={plant.hands()} is_ripe={plant.stage == :ripe} hue={peel_hue(genome)}/>
      }
    </g>
    if plant.stage.is_grown and not plant.has_given_shoot and not plant.is_thirsty() {
      <path
        class="shoot"
        d="M-27 3 L-26 -14 Q-40 -18 -42 -32 Q-29 -30 -25 -18 Q-25 -34 -16 -40 Q-13 -24 -22 -14 L-21 3Z"
      />
    }
  </g>
}

view Leaf(damage: Int, blights: [Blight]) {
  <path class="blade-top" d="M10 -6 C20 -34 70 -36 92 2 Q48 -22 10 -6Z"/>
  <path
    class="blade-under"
    d="M10 -6 Q48 -24 92 2 Q82 8 72 7 L68 -6 L67 7 Q58 7 50 6 L48 -9 L44 6 Q20 7 10 -6Z"
  />
  <path class="midrib" d="M0 0 L10 -6 Q48 -24 90 1"/>
  for i, lesion in lesions[..damage * 3] key i {
    (x, y) = lesion
    if blights.has(:yellow) { <ellipse class="spot" cx={x} cy={y} rx="3.4" ry="2.4"/> }
    if blights.has(:black) { <path class="streak" d="M{x + 3} {y + 4} l4 -8"/> }
  }
}

view Bunch(hands: Int, is_ripe: Bool, hue: Int) {
  <path class="stalk" d="M0 0 Q30 -18 33 8"/>
  <g transform="translate(33 6)">
    <g class="bunch" style.scale={if is_ripe { "1" } else { "0.55" }}>
      <path class="stalk" d="M0 0 V{hands * 9 + 16}"/>
      <g transform="translate(0 {hands * 9 + 12}) scale({if is_ripe { 0.7 } else { 2.0 }})">
        <path fill="#7b2a52" d="M0 0 C12 2 9 16 0 25 C-9 16 -12 2 0 0Z"/>
        <path
          fill="#b0436f"
          d="M0 0 C-10 0 -15 5 -17 11 Q-6 11 0 0 C4 8 3 17 0 25 C-7 16 -7 6 0 0Z"
        />
      </g>
      for hand in reverse 0..hands {
        shade = if is_ripe { hue } else { 88 }
        <g
          class="hand"
          transform="translate(0 {hand * 9 + 16}) scale({1.0 - F64(hand) * 0.06})"
          fill="hsl({shade} 88% 60%)"
          stroke="hsl({shade - 10} 65% 30%)"
        >
          <path d="M0 0 Q22 5 23 -14 Q15 -4 0 -5Z M0 0 Q-22 5 -23 -14 Q-15 -4 0 -5Z"/>
          <path d="M0 1 Q16 2 13 -16 Q8 -6 0 -4Z M0 1 Q-16 2 -13 -16 Q-8 -6 0 -4Z"/>
          <path d="M0 3 Q8 -4 0 -15 Q-7 -4 0 3Z"/>
        </g>
      }
    </g>
  </g>
}
