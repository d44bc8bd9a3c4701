// What a genome tastes like.
import ./genetics { Genome, is_fertile }

pub const top_level = 10
pub type Level = Int where 0 <= it <= top_level

pub data Flavor { sweetness: Level, starch: Level }

// This is all that a customer can know about a banana. `seeds` counts those in one fruit.
pub data Fruit { flavor: Flavor, seeds: Size }

// A bunch's size is counted in hands.
pub type Hands = Int where 1 <= it <= 6

pub fn Flavor.distance_to(self, other: Flavor) -> Int {
  (@sweetness - other.sweetness).abs() + (@starch - other.starch).abs()
}

fn rounded_mean(total: Int, count: Int) -> Int { (2 * total + count) / (2 * count) }

spec fn is_nearest_to_mean(level: Int, total: Int, count: Int) -> Bool {
  -count < 2 * (level * count - total) <= count
}

// A gardener's guess at a flavor is the average of the sets.
pub fn guess_flavor(genome: Genome) -> Flavor {
  claim is_nearest_to_mean(result.sweetness, genome.sum(set => Int(set.sweetness)), genome.size)
  claim is_nearest_to_mean(result.starch, genome.sum(set => Int(set.starch)), genome.size)

  Flavor {
    sweetness: rounded_mean(genome.sum(set => Int(set.sweetness)), genome.size),
    starch: rounded_mean(genome.sum(set => Int(set.starch)), genome.size),
  }
}

// Sets play off each other, so a fruit can be a point away from the guess, and has to be tasted.
// The surprise depends only on which sets there are, and not on which parent gave them.
pub fn fruit_of(genome: Genome) -> Fruit {
  claim (result.seeds == 0) == (genome.size == 3)
  claim (result.flavor.sweetness - guess_flavor(genome).sweetness).abs() <= 1
  claim (result.flavor.starch - guess_flavor(genome).starch).abs() <= 1

  guess = guess_flavor(genome)
  blend = genome.sum(set => Int(set))
  flavor = Flavor {
    sweetness: guess.sweetness + blend.floor_mod(3) - 1,
    starch: guess.starch + (blend / 3).floor_mod(3) - 1,
  }

  Fruit { flavor, seeds: if is_fertile(genome) { genome.sum(set => Int(set.seeds)) } else { 0 } }
}
