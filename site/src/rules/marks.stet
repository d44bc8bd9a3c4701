// How a plant stands toward a recipe, whose three sets are all different.
import ./genetics { Genome, is_fertile }

pub type Mark = recipe | parent

pub fn mark_for(genome: Genome, recipe: Genome) -> Mark? {
  // This counts the recipe's sets and not the plant's, which may have one of them twice.
  shared = recipe.count(set => genome.has(set))
  if is_fertile(genome) {
    if shared >= genome.size / 2 { :parent } else { none }
  } else {
    if shared == genome.size { :recipe } else { none }
  }
}
