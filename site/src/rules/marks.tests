import ./feasts { orders_by_valley }
import ./genetics { ChromosomeSet, possible_children }

const wedding_recipe: Genome = [:moss, :flour, :lime]

test "the recipe's sets count in any order, but a set that's there twice counts once" {
  expect mark_for([:lime, :moss, :flour], wedding_recipe) == :recipe
  expect mark_for([:moss, :flour, :flour], wedding_recipe) is none
  expect mark_for([:flour, :yam, :flour, :clay], wedding_recipe) is none
  expect mark_for([:lime, :yam, :flour, :flour], wedding_recipe) == :parent
  expect mark_for([:moss, :moss], wedding_recipe) == :parent
}

// Every way to choose this many of the sets, with repeats.
fn choices(sets: [ChromosomeSet], count: Int) -> List<List<ChromosomeSet>> {
  if count == 0 { return [[]] }
  var all = List<List<ChromosomeSet>>()
  for i, first in sets {
    for rest in choices(sets[i..], count - 1) { all.push([first] + rest) }
  }

  all
}

fn gives(mother: Genome, father: Genome, recipe: Genome) -> Bool {
  possible_children(mother, father)
    .any(child => child.sorted_by(set => Int(set)) == recipe.sorted_by(set => Int(set)))
}

// No cross can put a set from an ancestor with two sets into a plant with four, or the reverse.
test "of all the fertile plants there could be, just those that can bear the recipe are marked" {
  set_time_limit(2m)
  recipe = each<Genome>(wedding_recipe, [:honey, :butter, :yam], [:stone, :toffee, :reed])
  expect orders_by_valley.any(orders => orders.any(order => order.recipe == recipe))
  var parents = Set<Genome>()
  small = choices(ChromosomeSet.all[..4], 2)
  large = choices(ChromosomeSet.all[4..], 4)
  for mother in small {
    for father in large {
      if gives(mother, father, recipe) {
        parents.add(mother)
        parents.add(father)
      }
    }
  }

  for plant in small + large {
    expect (mark_for(plant, recipe) == :parent) == parents.has(plant)
  }
}
