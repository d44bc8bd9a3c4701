// The mark on a plant that has the open order's recipe, or could be a parent of one that has.
import icons { Icon }

import ../rules/genetics { Genome }
import ../rules/marks { mark_for }
import ../session

pub view RecipeMark(genome: Genome) {
  order = session.open_order else return
  mark = mark_for(genome, order.recipe) else return

  <span class="recipe-mark as-{mark.name}">
    match mark {
      :recipe => { <Icon name={icons.award}/> "Recipe" }
      :parent => { <Icon name={icons.flower}/> "Parent" }
    }
  </span>
}
