// Every recipe is true, in every game. The build tries each order that could be drawn against the
// seedlings that real crosses give, and the proof shows that a game has only orders that passed.
import ../blight { Valley }
import ../feasts { Feast, Order, orders_by_valley }
import ../fruit { fruit_of }
import ../game { Game }
import ../genetics { ChromosomeSet, Genome, possible_children }
import ../marks { mark_for }
import ../notebook { ancestors }
import ./marking { has_three_different_sets, the_recipes_fruit_is_the_same_in_any_order }

const wild = ancestors.map(ancestor => ancestor.genome)
const children = wild.flat_map(hers => wild.flat_map(his => possible_children(hers, his)))

// These have a child of Elephant Horn and Red Aunty for one parent, and an ancestor for the other.
const grandchildren = possible_children(wild[2], wild[3])
  .flat_map(hers => wild.flat_map(his => possible_children(hers, his)))

fn has_the_sets_of(one: Genome, other: Genome) -> Bool {
  ChromosomeSet.all.all(kind => one.count(set => set == kind) == other.count(set => set == kind))
}

// The birthday opens before either blight, the festival with the first, and the wedding with both.
fn would_do(sets: Genome, order: Order, valley: Valley) -> Bool {
  order.host.stars(fruit_of(sets)) == 5
    and (order.feast == :birthday or sets.has(valley.against_yellow))
    and (order.feast != :wedding or sets.has(valley.against_black))
}

fn is_true(order: Order, valley: Valley) -> Bool {
  order.recipe.size == 3
    and would_do(order.recipe, order, valley)
    and if order.feast == :wedding {
      grandchildren.any(plant => has_the_sets_of(plant, order.recipe))
        and [wild[2], wild[3]].all(parent => order.recipe.count(set => parent.has(set)) == 1)
        and not children.any(child => would_do(child, order, valley))
    } else {
      children.any(child => has_the_sets_of(child, order.recipe))
    }
}

const true_orders =
  Valley.all.map(valley => orders_by_valley[Int(valley)].filter(order => is_true(order, valley)))

pub proof fn every_recipe_is_true(game: Game, feast: Feast) {
  claim game.order_for(feast).feast == feast
  claim true_orders[Int(game.valley())].has(game.order_for(feast))
}

// So a plant that's marked Recipe needn't be tasted to know that its fruit is in the chart's
// diamond.
pub proof fn a_marked_recipe_earns_five_stars(game: Game, feast: Feast, sets: Genome) {
  require mark_for(sets, game.order_for(feast).recipe) == :recipe
  claim game.order_for(feast).host.stars(fruit_of(sets)) == 5

  spec order = game.order_for(feast)
  every_recipe_pleases_its_host(game.valley(), order)
  the_recipes_fruit_is_the_same_in_any_order(sets, order.recipe)
}

proof fn every_recipe_pleases_its_host(valley: Valley, order: Order) {
  require orders_by_valley[Int(valley)].has(order)
  claim has_three_different_sets(order.recipe) and order.host.stars(fruit_of(order.recipe)) == 5

  prove orders_by_valley.all(
    orders => orders.all(
      it => has_three_different_sets(it.recipe) and it.host.stars(fruit_of(it.recipe)) == 5
    )
  )
}

pub proof fn each_feast_has_its_own_host(game: Game, one: Feast, other: Feast) {
  require one != other
  claim game.order_for(one).host != game.order_for(other).host
}
