// The first taste of a variety, when the player can also name it.
import widgets/dialog

import ../art/banana_plant { peel_hue }
import ../art/cut_banana { CutBanana }
import ../rules/customers { Customer, stars_lost_to }
import ../rules/fruit { Fruit, Level }
import ../rules/names { longest_name, read_name }
import ../rules/notebook { VarietyId }
import ../session
import ./flavor { FlavorBars, StarRating }

table tasting_note(sweetness: Level, starch: Level) -> Str {
  0..=4 | 0..=3 => "Mild and soft, like cucumber."
  0..=4 | 4..=6 => "Plain, nutty and filling."
  0..=4 | _     => "Dry and savory. It fries as crisp as glass."
  5..=6 | 0..=3 => "Light and creamy, with a tang of apple."
  5..=6 | 4..=6 => "Mellow, and nicely balanced."
  5..=6 | _     => "Buttery, with a loud crunch."
  _     | 0..=3 => "As sweet and soft as custard."
  _     | 4..=6 => "Rich and fragrant. It caramelizes at the edges."
  _     | _     => "Sweet and dense, like roast chestnuts."
}

fn seed_note(fruit: Fruit) -> Text {
  if fruit.seeds == 0 {
    return "Not one seed! It will never be a parent, so spread it by side shoots."
  }

  "Then you bite a seed. Every customer takes off up to {stars_lost_to(fruit.seeds)} stars for these."
}

pub view Tasting(id: VarietyId) {
  var typed_name: Text = session.game.variety(id).name

  // Escape keeps the name too, so that it isn't lost by closing the dialog the wrong way.
  fn finish() {
    if read_name(@typed_name) is some(name) and name != session.game.variety(id).name {
      session.play(:rename(id, name))
    }

    session.close_overlay()
  }

  variety = session.game.variety(id)
  fruit = variety.fruit()

  <dialog.Dialog aria-label="Tasting" on.close={finish()}>
    <form class="tasting" on.submit={finish()}>
      <h2>"You cut open {variety.name}"</h2>
      <CutBanana fruit={fruit} peel_hue={peel_hue(variety.genome)}/>
      <p class="note">
        "{tasting_note(fruit.flavor.sweetness, fruit.flavor.starch)} {seed_note(fruit)}"
      </p>
      <FlavorBars variety={variety}/>
      <Verdicts fruit={fruit}/>
      if variety.parents is not none {
        <label>
          "You bred it, so you name it"
          <input maxlength={longest_name} value={edit @typed_name}/>
        </label>
      }
      <button class="primary" autofocus>"Back to the garden"</button>
    </form>
  </dialog.Dialog>
}

view Verdicts(fruit: Fruit) {
  <ul class="verdicts" aria-label="What your regulars would say">
    for customer in Customer.all.sorted_by(one => -one.stars(fruit)) {
      <li><b>{customer.label}</b> <StarRating stars={customer.stars(fruit)}/></li>
    }
  </ul>
}
