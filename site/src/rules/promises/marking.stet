// A mark can be trusted, so nobody digs up the plant that an order needs for want of one.
import ../fruit { fruit_of }
import ../genetics { Genome, Throw, cross }
import ../marks { mark_for }

pub fn has_three_different_sets(recipe: Genome) -> Bool {
  recipe.size == 3 and recipe[0] != recipe[1] and recipe[0] != recipe[2] and recipe[1] != recipe[2]
}

pub proof fn the_recipe_is_marked_in_any_order(sets: Genome, recipe: Genome) {
  require has_three_different_sets(recipe)
  claim (mark_for(sets, recipe) == :recipe)
    == (sets.size == 3 and every set in recipe { sets.has(set) })
}

pub proof fn the_recipes_fruit_is_the_same_in_any_order(sets: Genome, recipe: Genome) {
  require has_three_different_sets(recipe) and mark_for(sets, recipe) == :recipe
  claim fruit_of(sets) == fruit_of(recipe)

  the_recipe_is_marked_in_any_order(sets, recipe)
  prove is_permutation(sets, recipe)
}

pub proof fn both_parents_of_the_recipe_are_marked(
  mother: Genome,
  father: Genome,
  egg: Throw,
  pollen: Throw,
  recipe: Genome,
) {
  require has_three_different_sets(recipe)
  claim if cross(mother, father, egg, pollen) is some(child)
      and mark_for(child, recipe) == :recipe {
    mark_for(mother, recipe) == :parent and mark_for(father, recipe) == :parent
  }
}
