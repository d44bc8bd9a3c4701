// Chromosome sets, and how a seedling inherits them. In this garden a set is passed on whole.

// A set stays a point inside the scale of 0 to 10, which leaves room for a fruit's surprise.
pub type Strength = Int where 1 <= it <= 9

pub table ChromosomeSet | label: Str | sweetness: Strength | starch: Strength | seeds: Strength {
  honey                 | "Honey"    | 9                   | 2                | 4
  nectar                | "Nectar"   | 9                   | 5                | 5
  stone                 | "Stone"    | 1                   | 9                | 9
  moss                  | "Moss"     | 3                   | 3                | 9
  flour                 | "Flour"    | 2                   | 9                | 2
  butter                | "Butter"   | 6                   | 8                | 2
  yam                   | "Yam"      | 4                   | 9                | 3
  clay                  | "Clay"     | 1                   | 6                | 4
  toffee                | "Toffee"   | 9                   | 6                | 2
  plum                  | "Plum"     | 8                   | 2                | 3
  lime                  | "Lime"     | 4                   | 1                | 4
  reed                  | "Reed"     | 2                   | 3                | 5
}

pub type Genome = List<ChromosomeSet> where 2 <= it.size <= 4

// There are six ways to pick two sets out of four, so one throw of a die picks a parent's half.
pub const die_sides = 6
pub type Throw = Int where 0 <= it < die_sides

pub fn is_fertile(genome: Genome) -> Bool {
  claim result == (genome.size == 2 or genome.size == 4)

  genome.size % 2 == 0
}

// A half has half as many sets as its parent, and no more of any kind than the parent has.
pub fn is_half_of(sets: [ChromosomeSet], parent: [ChromosomeSet]) -> Bool {
  sets.size * 2 == parent.size
    and sets.all(kind => sets.count(set => set == kind) <= parent.count(set => set == kind))
}

// A child is half of its mother, followed by half of its father, and nothing else.
pub fn is_child_of(child: Genome, mother: Genome, father: Genome) -> Bool {
  split = mother.size / 2
  is_half_of(child[..split], mother) and is_half_of(child[split..], father)
}

table pair_of_four(throw: Throw) -> (Int, Int) {
  0    => (0, 1)
  1    => (0, 2)
  2    => (0, 3)
  3    => (1, 2)
  4    => (1, 3)
  else => (2, 3)
}

fn half(parent: Genome, throw: Throw) -> List<ChromosomeSet> {
  require is_fertile(parent)
  claim is_half_of(result, parent)

  if parent.size == 2 { return [parent[throw % 2]] }
  (first, second) = pair_of_four(throw)
  [parent[first], parent[second]]
}

// Returns none if either parent has three sets, since those can't be halved.
pub fn cross(mother: Genome, father: Genome, egg: Throw, pollen: Throw) -> Genome? {
  claim (result is none) == (mother.size == 3 or father.size == 3)
  claim if result is some(child) { is_child_of(child, mother, father) }

  // Nothing, not even resistance, appears in a seedling unless a parent has it.
  claim if result is some(child) {
    every set in child { mother.has(set) or father.has(set) }
  }

  claim if result is some(child) { (child.size == 3) == (mother.size != father.size) }

  if not is_fertile(mother) or not is_fertile(father) { return none }
  half(mother, egg) + half(father, pollen)
}

// Returns the seedling for each pair of throws, so all the entries are equally likely.
pub fn possible_children(mother: Genome, father: Genome) -> List<Genome> {
  claim result.size == if mother.size == 3 or father.size == 3 { 0 } else { die_sides * die_sides }
  claim every i, child in result { cross(mother, father, i / die_sides, i % die_sides) == child }

  var children = List<Genome>()
  for egg in 0..die_sides {
    for pollen in 0..die_sides {
      if cross(mother, father, egg, pollen) is some(child) { children.push(child) }
    }
  }

  children
}
