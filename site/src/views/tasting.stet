// The first taste of a variety, when the player can also name it.
import widgets/dialog

import ../art/banana_plant { peel_hue }
import ../art/cut_banana { CutBanana }
import ../rules/customers { Customer, stars_lost_to }
import ../rules/fruit { Fruit, Level }
import ../rules/names { Name, longest_name, read_name }
import ../rules/notebook { VarietyId }
import ../session
import ./flavor { FlavorBars, StarRating }

table tasting_note(sweetness: Level, starch: Level) -> Str {
  0..=4 | 0..=3 => "Mild and soft, like cucumber."
  0..=4 | 4..=6 => "Plain, nutty and filling."
  0..=4 | _     => "Dry and savory. It fries as crisp as glass."
  5..=6 | 0..=3 => "Light and creamy, with a tang of apple."
  5..=6 | 4..=6 => "Mellow, and nicely balanced."
  5..=6 | _     => "Buttery, with a loud crunch."
  _     | 0..=3 => "As sweet and soft as custard."
  _     | 4..=6 => "Rich and fragrant. It caramelizes at the edges."
  _     | _     => "Sweet and dense, like roast chestnuts."
}

fn seed_note(fruit: Fruit) -> Text {
  if fruit.seeds == 0 {
    return "Not one seed! It will never be a parent, so spread it by side shoots."
  }

  "Then you bite a seed. Every customer takes off up to {stars_lost_to(fruit.seeds)} stars for these."
}

pub view Tasting(id: VarietyId) {
  variety = session.game.variety(id)
  fruit = variety.fruit()

  <dialog.Dialog aria-label="Tasting" on.close={session.close_overlay()}>
    <form class="tasting" on.submit={session.close_overlay()}>
      <h2>"You cut open {variety.name}"</h2>
      <CutBanana fruit={fruit} peel_hue={peel_hue(variety.genome)}/>
      <p class="note">
        "{tasting_note(fruit.flavor.sweetness, fruit.flavor.starch)} {seed_note(fruit)}"
      </p>
      <FlavorBars variety={variety}/>
      <Verdicts fruit={fruit}/>
      if variety.parents is not none { <NameField id={id}/> }
      <button class="primary" autofocus>"Back to the garden"</button>
    </form>
  </dialog.Dialog>
}

// This is the only chance to name it, so the name is saved as it's typed.
view NameField(id: VarietyId) {
  var first_name: Name = session.game.variety(id).name
  var typed: Text = session.game.variety(id).name

  fn save(text: Str) {
    @typed = text
    session.play(:rename(id, read_name(text) else @first_name))
  }

  <label>
    "You bred it, so you name it"
    <input maxlength={longest_name} value={@typed} on.input={save(value)}/>
  </label>
}

view Verdicts(fruit: Fruit) {
  <ul class="verdicts" aria-label="What your regulars would say">
    for customer in Customer.all.sorted_by(one => -one.stars(fruit)) {
      <li><b>{customer.label}</b> <StarRating stars={customer.stars(fruit)}/></li>
    }
  </ul>
}
