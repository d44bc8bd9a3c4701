const two: Genome = [:honey, :nectar]
const three: Genome = [:honey, :flour, :yam]
const four: Genome = [:flour, :butter, :yam, :clay]

test "a seedling has half of its mother's sets and then half of its father's" {
  expect cross(two, [:stone, :moss], 0, 1) == some([:honey, :moss])
  expect cross(two, four, 1, 4) == some([:nectar, :butter, :clay])
  expect cross(four, two, 1, 4) == some([:flour, :yam, :honey])
  expect cross(four, [:toffee, :plum, :lime, :reed], 0, 5) == some([:flour, :butter, :lime, :reed])
}

test "a plant with three sets is neither a mother nor a father" {
  other = each(two, three, four)
  expect possible_children(three, other).is_empty()
  expect possible_children(other, three).is_empty()
}

test "each of a parent's sets goes to half of its seedlings" {
  children = possible_children(two, four)
  expect children.size == 36
  for set in two + four { expect children.count(child => child.has(set)) == 18 }
}

test "the twelve seedlings of two sets and four are equally likely" {
  children = possible_children(two, four)
  for child in children { expect children.count(other => other == child) == 3 }
}

test "a mother's halves are as evenly spread as a father's" {
  (mother, father, kinds): (Genome, Genome, Int) =
    each((two, [:stone, :moss], 4), (four, two, 12), (four, [:toffee, :plum, :lime, :reed], 36))
  children = possible_children(mother, father)
  for child in children { expect children.count(other => other == child) * kinds == 36 }
}

test "a child can't have a stranger's set, one set twice, or too much of a parent" {
  expect is_child_of([:honey, :flour, :yam], two, four)
  expect not is_child_of([:honey, :flour, :lime], two, four)
  expect not is_child_of([:honey, :flour, :flour], two, four)
  expect not is_child_of([:honey, :nectar, :flour], two, four)
  expect not is_child_of([:honey, :flour], two, four)
  expect not is_child_of([:honey, :flour], two, three)
}
