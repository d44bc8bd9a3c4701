import ./game { Game }

test "each month but the first is one feast's" {
  expect [1, 2, 9, 10, 18, 19, 30].map(month => feast_in(month)?.label else "None")
    == ["None", "Birthday", "Birthday", "Festival", "Festival", "Wedding", "Wedding"]
}

test "with seed 1, the festival's recipe has Stone, and the wedding is Leela's" {
  festival = Game(1).order_for(:festival)
  expect festival.host is :joseph | :ravi | :tomas and festival.recipe.has(:stone)
  expect Game(1).order_for(:wedding)
    == Order { feast: :wedding, host: :leela, recipe: [:stone, :butter, :lime] }
}

test "with seed 0, the wedding is Agnes's" {
  wedding = Game(0).order_for(:wedding)
  expect wedding.host == :agnes
  expect wedding.recipe is [:moss, :clay, :plum] | [:moss, :clay, :lime]
}

test "every order that a valley allows turns up, and a game's three hosts differ" {
  valley = each(0..8)
  var seen = Set<Order>()
  for round in 0..600 {
    orders = Feast.all.map(feast => Game(u32(8 * round + valley)).order_for(feast))
    expect Set.of(orders.map(order => order.host)).size == 3
    for order in orders { seen.add(order) }
  }

  // These were counted apart from this code. A valley's only wedding host gives no other feast.
  expect Feast.all.map(feast => seen.filter(order => order.feast == feast).size)
    == [
      [35, 6, 2],
      [33, 8, 1],
      [33, 8, 1],
      [34, 7, 1],
      [40, 8, 3],
      [34, 10, 1],
      [34, 6, 1],
      [34, 6, 1],
    ][valley]
}

test "the same seed gives the same orders as it did before there were tips" {
  seed = each(0..8)
  orders = Feast.all.map(feast => Game(u32(seed)).order_for(feast))
  in_words = orders.map(it => "{it.host.label}: {it.recipe.map(set => set.name).join(" ")}")
  expect in_words.join(", ")
    == [
      "Mina: nectar toffee lime, Leela: moss butter yam, Agnes: moss clay lime",
      "Agnes: nectar plum reed, Tomas: stone toffee reed, Leela: stone butter lime",
      "Mina: nectar plum lime, Ravi: stone toffee lime, Leela: stone butter lime",
      "Mina: moss toffee plum, Leela: moss butter yam, Tomas: moss flour lime",
      "Joseph: moss yam clay, Tomas: stone lime reed, Leela: stone clay toffee",
      "Ravi: nectar flour butter, Agnes: moss plum reed, Joseph: stone flour reed",
      "Agnes: moss toffee lime, Ravi: stone toffee lime, Tomas: moss flour lime",
      "Tomas: moss flour clay, Ravi: stone toffee lime, Joseph: stone flour reed",
    ][seed]
}
