import ./blight { Valley }
import ./genetics { ChromosomeSet, possible_children }

test "every set comes from just one ancestor, and they're all seedy" {
  expect ancestors.flat_map(ancestor => ancestor.genome) == ChromosomeSet.all
  expect ancestors.map(ancestor => ancestor.fruit().seeds) == [9, 18, 11, 14]
}

test "a seedling is written down with its parents, and its flavor is a guess until it's tasted" {
  var notebook = Notebook()
  id = notebook.add_seedling(Parents { mother: 0, father: 2 }, 0, 0, "First")
  expect id == 4 and notebook.varieties[id].genome == [:honey, :flour, :butter]
  expect notebook.varieties[id].known_flavor() == Flavor { sweetness: 6, starch: 6 }
  notebook.note_tasted(id)
  expect notebook.varieties[id].known_flavor() == Flavor { sweetness: 5, starch: 5 }
}

test "in every valley, two of the ancestors can have a seedless child that resists both blights" {
  valley = each(Valley.all)
  children = ancestors.flat_map(
    mother => ancestors.flat_map(father => possible_children(mother.genome, father.genome))
  )
  expect children.any(child => child.size == 3 and not valley.attacks(child, 30))
  expect ancestors.all(ancestor => valley.attacks(ancestor.genome, 30))
}
