// What a gardener can expect of a cross before making it.
import ./blight { Blight, Valley }
import ./fruit { Flavor, guess_flavor }
import ./genetics { Genome }

pub fn likely_flavors(children: [Genome]) -> List<Flavor> {
  claim every child in children { result.has(guess_flavor(child)) }
  claim every flavor in result {
    any child in children { guess_flavor(child) == flavor }
  }

  var flavors = List<Flavor>()
  for child in children {
    flavor = guess_flavor(child)
    if not flavors.has(flavor) { flavors.push(flavor) }
  }

  flavors
}

// The chance that one seedling resists all of these blights, to the nearest percent.
pub fn percent_resisting(children: [Genome], valley: Valley, blights: [Blight]) -> Int {
  require children.size > 0
  spec shielded = children.count(child => blights.all(blight => child.has(valley.shield(blight))))
  claim 2 * (result * children.size - 100 * shielded).abs() <= children.size

  resistant = children.count(child => blights.all(blight => valley.resists(child, blight)))
  (resistant * 100 + children.size / 2) / children.size
}
