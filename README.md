# A Banana Without Seeds

A garden game in HTML and SVG. The wild bananas behind your chip stall are delicious and full of
hard seeds. You have eight beds and thirty months to breed something better, and to save the 1,500
coins that will buy the land.

Taste a ripe plant, and sell its bunch to someone at the stall. Pick a plant with two chromosome
sets and cross it with one that has four, for seedlings that are seedless and sterile. Keep them
watered, and spread the best by side shoots. Think twice before you dig up their seedy ancestors,
since leaf blight is coming. Three regulars will order bananas for feasts, each with a recipe to
breed toward. Leela next door suggests each step, and the almanac below the garden has the details
and the keys. The game is saved in the browser after every move.

It's written in Stet, whose pages are experimental. It has been tried only in Chromium.

    stet run --watch    # serves it on port 8080, with Node 22.15 or later
    stet test           # runs the tests, some of them in Chromium
    stet prove          # proves the claims
    stet release        # writes the site to site/dist

## Feasts

| Feast | Open in months | Hands wanted | Prize |
|-|-|-|-|
| Birthday | 2 to 9 | 12 | 50 |
| Festival | 10 to 18 | 12 | 100 |
| Wedding | 19 to 30 | 18 | 200 |

- Each feast has a different regular as its host, who gives a recipe: three sets whose fruit earns
  five stars from that host, and which resist every blight that has come when the order opens. Hosts
  and recipes depend only on the game's seed, and don't show until then.
- The first two recipes are children of two wild ancestors. The wedding's takes two generations, and
  its host gives five stars to no child of two ancestors that resists both blights.
- An open order takes any ripe, tasted bunch to which its host gives five stars, as many as you like
  in a month, and the host can still buy at the stall. The whole bunch goes, at the usual price.
- The delivery that reaches the hands wanted also pays the prize, and closes the order. One that's
  unfilled when its last month ends is missed. The land and all three make you Master Breeder.
- While an order is open, a plant is marked if it has the recipe's sets, or could be a parent of one
  that has. A cross's forecast gives each seedling's chance of a mark.
- Takings count deliveries and prizes. A variety's earnings count its deliveries, without prizes.

## Tips

- The first time that you sell a regular a fruit to which they give five stars, they add a tip of
  20 coins to the price, whatever the bunch's size. Each regular has their own first time.
- A fruit is new to a regular until they've bought one with the same sweetness, starch and seeds,
  whatever its name, sets or parents.
- A regular never tips twice for one fruit, or for less than five stars.
- A sale pays just what its button showed, which is the price and any tip. The button in a
  customer's bubble offers the bunch that earns most, tip included.
- A delivery earns no tip, and doesn't use one up. Undo takes a tip back, and it can be earned again.
- Takings and a variety's earnings count tips.
- An older save keeps its coins and takings, whether it has no tips or two for one fruit. Its sales
  count as first times.

## The rules that it keeps

These are **proved** for every game and every move. Most of the claims are in
[promises/](site/src/rules/promises), in the files named here.

- **Breeding** (breeding.stet). A seedling has exactly half of each parent's sets and no others. Two
  grown plants with water can always make the month's cross, unless one has three sets, and then
  they never can. A fruit is seedless just when its plant has three sets, and no seedless variety is
  a parent. The wild ancestors always have their own sets, and are seedy.
- **The forecast** (odds.stet). Each seedling is one of the 36 possible children that the forecast
  counts, picked by its own two throws of a die. A chance of resistance is the share of those that
  resist, to the nearest percent, so 0% and 100% always come true. The guess at an untasted flavor
  is the rounded average of the sets.
- **Planting** (planting.stet). A plant gets into a bed only as a seedling from the tray, as a side
  shoot, or as a lost ancestor from the forager. A seedling keeps its sets and is planted only once,
  and a shoot has its parent's sets and its blight. So a variety with three sets spreads only by
  shoots, and is gone once its last plant is dug up. Only digging removes a plant.
- **Blight** (sickness.stet). A plant gets a step sicker each month, up to three steps, just when a
  blight has come that none of its sets resists. So plants with the same sets, in any order, sicken
  together. Nothing cures blight, and nothing else shrinks a bunch.
- **Prices** (selling.stet). A customer's price is the same for bunches with the same size,
  sweetness, starch and seeds, whatever plants bore them. More hands, fewer seeds or a flavor nearer
  to their wish never lowers it. A hand's price is 1 to 10 coins, at most 4 if it has seeds, and 10
  just when it's seedless and within a point of the wish.
- **Selling** (selling.stet, and app.stet). A sale pays the price and the tip that were offered, and
  every sell button first checks that its offer still stands. A customer's best offer is their
  highest, tip included.
- **Tips** (tipping.stet, selling.stet). A sale has a tip of 20 coins just when the regular gives
  five stars and hasn't bought fruit of that sweetness, starch and seeds before, and otherwise has
  none. Once they've bought it, they never tip for it, from any plant and after any run of moves. No
  other move uses up their first time, so a delivery doesn't. All that a regular pays, tip included,
  depends only on the bunch's size and fruit, and on the fruits that they've bought before.
- **Recipes** (recipes.stet). A game's three hosts differ, and no move changes an order. Every
  recipe earns five stars from its host, and resists every blight that has come when its order opens.
  The first two are possible children of two ancestors. The wedding's is a possible grandchild, with
  one set of Elephant Horn's and one of Red Aunty's, and no child of two ancestors would both please
  its host and resist both blights. Breeding one in time still takes luck.
- **Delivering** (delivering.stet). An open order takes a ripe, tasted bunch just when its host gives
  five stars, so the answer depends only on the fruit. The bunch earns 10 coins a hand, and all its
  hands count toward the order. A prize is paid once if the order is filled, and otherwise not at
  all. A bed whose bunch has been sold or delivered has no other for the rest of the month. Which
  bunch the order's card offers is only tested.
- **Marks** (marking.stet). A plant is marked as the recipe just when it has those three sets, and
  any plant that could be its parent is marked as a parent. The forecast's chance of a mark is the
  share of its possible children that have one, to the nearest percent. A plant that's marked as the
  recipe earns five stars from the host (recipes.stet). That no other plant is marked as a parent is
  only tested.
- **Every move** (permission.stet, changes.stet). A move is accepted just when the rules allow it,
  and changes only what it should of the beds, notebook, tray, coins, barrel and calendar. No
  variety's sets or parents ever change. A refused move changes nothing, no move panics, and your
  coins never go below zero.
- **Refusals** (reasons.stet). The reason that's given for refusing a move is true. A cross asks for
  water only if that's all it lacks, and the barrel has enough.
- **The last month** (closing.stet, and app.stet). No button or key ends month 30 without your yes
  while a ripe bunch, tasted or not, could still be sold or delivered.
- **Leela's advice** (advising.stet). She suggests breeding or planting only while there are enough
  months left for it to bear fruit. She never says before month 26 that it's too late to breed.
  - She tells you to cross only if your beds have a parent with two sets, a parent with four, and
    each shield that's needed in some parent. Each of those could be old enough by month 27, though
    it may be dry, and one cross may not bring every shield together. While you have those parents
    and a cross is left by month 27, she doesn't say that it's too late.
  - She says that your seedless plants can't breed their way out only if one is in a bed. She says
    "Blight has come" in its place only if none is.
  - She sends you to the forager only up to month 21, and only for a kind of parent that's in no bed
    and not in the tray. That you need that kind is only tested. She says that the fee is unlikely
    to pay only in months 22 to 25, and only if you lack a parent that you need.
  - If she says that the tray has a seedless, resistant seedling, it has. If she names a parent
    there, it's there and fertile, and it's month 25 or earlier.
  - If she says before your first sale that a bunch has seeds, or has none, you have such a bunch to
    sell. It may not be your best one.

**Where the proofs stop.** They cover the moves, and how orders, offers, marks, forecasts and advice
are worked out. They take the game's tables and its random numbers as given.

- Of the page itself, only the checks before a sale, before digging and before the game's end are
  proved to be made. That they go by the newest save, if another tab has moved, is only tested.
- Undo and New game are outside the proofs, since they replace the whole game. So Undo can bring back
  a plant, return a seedling to the tray, or take back a prize or a tip.
- A refusal may give any of several true reasons, so a side shoot may ask for water and then for a
  bed.

A saved game is **checked when it's loaded**, and gives way to a new one if it has an ancestor with
other sets, an impossible seedling, a planted variety in the tray, or more coins than that many
sales and deliveries could earn, with its tips and prizes. An edit that passes those checks isn't
noticed, since cheating doesn't matter. A save from before there were feasts has nothing delivered.

These are **only tested**:

- That the dice are fair and independent, by counting the seedlings of 2,400 games for each kind of
  cross, and that customers, valleys, hosts and recipes vary.
- The opening garden, the weather, the figures for sets and wishes, a tasting's surprise, the number
  of seeds and hands, and the exact stars and prices between the limits above.
- That in every valley two ancestors can have a seedless child that resists both blights.
- The balance. In 16 games each, a simple gardener never buys the land without crossing, or after
  digging up the ancestors at once. One who keeps them buys it at least 12 times. That holds whether
  or not they go after tips. One who breeds for the feasts can be Master Breeder in every valley.
- The takings, a variety's earnings, and who is Master Breeder.
- That a game reads back as it was saved, that older saves still load, and that the same seed and
  moves give what they did before there were feasts, but for tips.
- What the page shows and does, and that it doesn't panic. That includes drawing the right beads,
  offer, mark, ring or forecast, hiding an order until it opens, which advice Leela picks, the
  wording of advice, questions and refusals, keeping a name, the ending, Undo, double presses and
  playing in two tabs.

## Where the brief was silent

- Sets are inherited whole. A flavor is their average, give or take a point that depends only on
  which sets they are. A variety has to be tasted before it's sold.
- Until a variety is tasted, its ring on the chart is dashed, sits at the guess, and is called a
  guess. If the plant is marked Recipe, the chart adds that its fruit will be in the diamond.
- There's one cross a month. Its three seedlings wait in a tray until the next cross, which replaces
  them without asking.
- Blights arrive in months 10 and 19, and stay. One wild set resists each, and which one varies from
  game to game. Blight shrinks a bunch and drought stops its growth, but neither kills a plant.
- A forager sells back a lost ancestor for 250 coins.
- Undo goes back as far as the last tasting, cross or change of month, and not past a reload.
- A name is saved as it's typed, and Undo leaves it alone. A blank one keeps the made-up name.
  A variety is named only at its tasting.
- Play again drops the finished garden without asking.
- A browser that's killed may lose its last minute of moves.
- A click or tap on the month's button that comes less than half a second after the one before is
  part of the same press. It does nothing, even to a dialog that the first one opened. Each separate
  press of a key counts.
- Whichever button opens a dialog, a second click or tap within 40 pixels of that spot, less than
  half a second later, does nothing. So one press, single or double, never both opens a dialog and
  answers or closes it. Keys and later clicks count, and so do quick clicks on different buttons in
  the garden.
- Ending month 30 asks first just when a bunch is ripe, tasted or not, and a customer is waiting or
  the wedding would take it. It says how many could still be sold, if any, which is the fewer of the
  bunches and the customers, and whether the wedding would take one. A yes sells nothing.
- The order's card offers the biggest bunch that it would take, and a bed's panel offers its own. A
  filled order stays on the card until its last month ends, with all its hands, as in "19 of 18".
- Leela's advice takes no notice of tips or orders, except that her "Sell every bunch you can" says
  "Sell or deliver" while an order is open. A delivery doesn't count as your first sale.
- Tabs share one game. A yes to a question does nothing if another tab has moved since it was asked,
  and neither does a sell button whose offer another tab has changed.
- In a tab that has missed another's moves, Undo and its key, Dig up and Play again change nothing.
  They say that the garden has changed, and show the newest game. Undo never takes back a move that
  another tab made.
- If two bunches would earn the same, tip included, a bubble offers the one in the earlier bed.

## The code

| In site/src | What it has |
|-|-|
| rules/ | The whole game as plain values and functions, with its claims. Start at game.stet |
| rules/promises/ | The proved rules, none of whose code runs |
| session.stet, keys.stet | The saved game, the selection, the open dialog, Undo and the shortcuts |
| double_press.stet | What counts as one press, on the month's button or one that opens a dialog |
| dialogs.tests | A double press on every button that opens a dialog. Add any new one there |
| views/ | The parts of the page, each with its styles and its tests |
| art/ | The SVG drawings |

The page uses Stet's look, icons, dialog, toasts, tabs, tooltips, shortcuts, data_table, tree_view
and undo. It leaves out menus and combobox, since no choice has more than a dozen options and
they're best seen side by side; sortable, since the beds' order doesn't matter; and panes and
zoomable, since the garden scales with the window. It has no code or diffs to show. The months'
takings are a plain list and not a data_table, so that all thirty fit under their chart.
