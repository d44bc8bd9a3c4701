// What a gardener can expect of a cross before making it.
import ./blight { Blight, Valley }
import ./fruit { Flavor, guess_flavor }
import ./genetics { Genome }
import ./marks { mark_for }

pub fn likely_flavors(children: [Genome]) -> List<Flavor> {
  claim every child in children { result.has(guess_flavor(child)) }
  claim every flavor in result {
    any child in children { guess_flavor(child) == flavor }
  }

  var flavors = List<Flavor>()
  for child in children {
    flavor = guess_flavor(child)
    if not flavors.has(flavor) { flavors.push(flavor) }
  }

  flavors
}

// The chance that one seedling resists all of these blights, to the nearest percent.
pub fn percent_resisting(children: [Genome], valley: Valley, blights: [Blight]) -> Int {
  require children.size > 0
  spec shielded = children.count(child => blights.all(blight => child.has(valley.shield(blight))))
  claim 2 * (result * children.size - 100 * shielded).abs() <= children.size

  resistant = children.count(child => blights.all(blight => valley.resists(child, blight)))
  nearest_percent(resistant, children.size)
}

// The chance that one seedling is marked for a recipe, to the nearest percent.
pub fn percent_marked(children: [Genome], recipe: Genome) -> Int {
  require children.size > 0
  spec marked = children.count(child => mark_for(child, recipe) is not none)
  claim 2 * (result * children.size - 100 * marked).abs() <= children.size

  nearest_percent(children.count(child => mark_for(child, recipe) is not none), children.size)
}

fn nearest_percent(part: Size, whole: Size) -> Int { (part * 100 + whole / 2) / whole }
