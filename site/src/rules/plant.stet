// One plant in a bed: how it grows, dries out and suffers from blight.
import ./calendar { Weather }
import ./fruit { Hands }

// A ripe bunch hangs until it's cut, and the plant then rests before it flowers again.
pub table Stage | label: Str  | months_to_fruit: Int | is_grown: Bool {
  seedling      | "Seedling"  | 3                    | false
  young         | "Young"     | 2                    | false
  flowering     | "In flower" | 1                    | true
  ripe          | "Ripe"      | 0                    | true
  resting       | "Resting"   | 2                    | true
}

table stage_after(stage: Stage) -> Stage {
  :seedling           => :young
  :young or :resting  => :flowering
  :flowering or :ripe => :ripe
}

pub const full_water = 2
pub const worst_damage = 3

pub type Water = Int where 0 <= it <= full_water
pub type Damage = Int where 0 <= it <= worst_damage

// A plant has no genes of its own. `variety` is its number in the notebook, which has them.
pub data Plant {
  variety: Size,
  stage: Stage,
  water: Water = 1,
  damage: Damage = 0,
  has_given_shoot: Bool = false,
}

pub fn Plant.is_thirsty(self) -> Bool { @water == 0 }

// How many hands of bananas its bunch has.
pub fn Plant.hands(self) -> Hands { [6, 4, 2, 1][@damage] }

// A shoot takes its parent's blight with it, so replanting is no cure.
pub fn Plant.side_shoot(self) -> Plant {
  Plant { variety: @variety, stage: :young, damage: @damage }
}

pub fn Plant.a_month_later(self, past: Weather, coming: Weather, is_attacked: Bool) -> Plant {
  claim result.variety == @variety
  claim result.damage == if is_attacked { min(@damage + 1, worst_damage) } else { @damage }
  claim (result.stage == @stage) == (@water == 0 or @stage == :ripe)

  Plant {
    variety: @variety,
    stage: if @is_thirsty() { @stage } else { stage_after(@stage) },
    water: if coming == :rain { full_water } else { max(0, @water - past.thirst) },
    damage: if is_attacked { min(@damage + 1, worst_damage) } else { @damage },
    has_given_shoot: false,
  }
}
