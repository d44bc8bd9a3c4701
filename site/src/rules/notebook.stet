// The notebook lists every variety there has been. It's the only place where genes are kept, and
// the only way to add to it is by a cross.
import json { Json }
import random { Rng }

import ./dice { nth_throw }
import ./fruit { Flavor, Fruit, fruit_of, guess_flavor }
import ./genetics { ChromosomeSet, Genome, Throw, cross, is_child_of, is_fertile }
import ./names { Name }

// A variety is known by its position in the notebook.
pub type VarietyId = Size

pub data Parents { mother: VarietyId, father: VarietyId }

pub data Variety {
  name: Name,
  genome: Genome,
  parents: Parents? = none,
  was_planted: Bool = false,
  is_tasted: Bool = false,
}

pub const ancestors: List<Variety> = [
  Variety { name: "Honey Finger", genome: [:honey, :nectar], was_planted: true },
  Variety { name: "Old Stony", genome: [:stone, :moss], was_planted: true },
  Variety { name: "Elephant Horn", genome: [:flour, :butter, :yam, :clay], was_planted: true },
  Variety { name: "Red Aunty", genome: [:toffee, :plum, :lime, :reed], was_planted: true },
]

pub fn ancestor_with(set: ChromosomeSet) -> Variety {
  ancestors.first_where(ancestor => ancestor.genome.has(set))
    else panic("every set is an ancestor's")
}

pub fn Variety.fruit(self) -> Fruit { fruit_of(@genome) }

// What the player knows of the flavor, which is only a guess until it has been tasted.
pub fn Variety.known_flavor(self) -> Flavor {
  if @is_tasted { @fruit().flavor } else { guess_flavor(@genome) }
}

pub type Notebook { pub readonly varieties: List<Variety> }
  claim @varieties.size >= ancestors.size
  // The wild ancestors come first, with the sets that they've always had.
  claim every id, wild in ancestors {
    @varieties[id].genome == wild.genome
      and @varieties[id].parents is none
      and @varieties[id].was_planted
  }
  // Every variety but the wild ones has exactly half the sets of each of its two parents.
  claim every id, variety in @varieties {
    if variety.parents is some(parents) {
      parents.mother < id
        and parents.father < id
        and is_child_of(
          variety.genome,
          @varieties[parents.mother].genome,
          @varieties[parents.father].genome,
        )
    } else {
      id < ancestors.size
    }
  }

pub Notebook is Json

pub fn Notebook.new() -> Notebook { Notebook { varieties: ancestors } }

// No variety is lost, and none has its genes changed.
pub spec fn Notebook.keeps_genes_of(self, earlier: Notebook) -> Bool {
  @varieties.size >= earlier.varieties.size
    and every id, variety in earlier.varieties { @varieties[id].genome == variety.genome }
}

// The earlier entries are as they were, and these follow them, neither planted nor tasted.
pub spec fn Notebook.adds_only(self, ids: [VarietyId], earlier: Notebook) -> Bool {
  @varieties.size == earlier.varieties.size + ids.size
    and every id, variety in earlier.varieties { @varieties[id] == variety }
    and every i, id in ids {
      id == earlier.varieties.size + i
        and not @varieties[id].was_planted
        and not @varieties[id].is_tasted
    }
}

pub spec fn Notebook.was_bred(
  self,
  id: VarietyId,
  parents: Parents,
  egg: Throw,
  pollen: Throw,
) -> Bool {
  @varieties[id].parents == parents
    and cross(@varieties[parents.mother].genome, @varieties[parents.father].genome, egg, pollen)
      == @varieties[id].genome
}

// Each of these seedlings in turn was bred from the parents, by the next two throws of the dice.
pub spec fn Notebook.was_sown(self, ids: [VarietyId], parents: Parents, dice: Rng) -> Bool {
  every i, id in ids {
    @was_bred(id, parents, nth_throw(dice, 2 * i), nth_throw(dice, 2 * i + 1))
  }
}

pub fn Notebook.add_seedling(
  edit self,
  parents: Parents,
  egg: Throw,
  pollen: Throw,
  take name: Name,
) -> VarietyId {
  require parents.mother < @varieties.size and is_fertile(@varieties[parents.mother].genome)
  require parents.father < @varieties.size and is_fertile(@varieties[parents.father].genome)
  claim @adds_only([result], old self)
  claim @was_bred(result, parents, egg, pollen)
  claim is_child_of(
    @varieties[result].genome,
    @varieties[parents.mother].genome,
    @varieties[parents.father].genome,
  )

  genome = cross(@varieties[parents.mother].genome, @varieties[parents.father].genome, egg, pollen)
    else panic("both parents are fertile")
  @varieties.push(Variety { name, genome, parents })
  @varieties.size - 1
}

pub fn Notebook.note_planted(edit self, id: VarietyId) { @varieties[id].was_planted = true }

pub fn Notebook.note_tasted(edit self, id: VarietyId) { @varieties[id].is_tasted = true }

pub fn Notebook.rename(edit self, id: VarietyId, take name: Name) { @varieties[id].name = name }
