# A Banana Without Seeds

This is a garden game that you play in a browser. The wild bananas behind your chip stall are
delicious and full of hard seeds. You have eight beds and thirty months to breed something better,
and to save the 1,500 coins that will buy the land. A seedless banana can never be a parent, and
leaf blight is coming, so think twice before you dig up its seedy ancestors.

## Grow your first seedless banana

You need Stet, and Node 22.15 or later. Run this in the project's folder:

    stet run --watch

Open http://127.0.0.1:8080. If an earlier game appears, press **New game** and then **Start over**.
These steps work in every new game, though the seedlings' names and flavors vary.

1. Press **Cross**. Honey Finger, which has two chromosome sets, is already paired with Elephant
   Horn, which has four. The forecast says "Half of 2 + half of 4 = 3 sets".
2. Press **Pollinate**, and three seeds come up.
3. Press **Plant** under any one of them, and then **Back to the garden**. It's now in bed 5.
4. Press the drops on bed 5 to water it.
5. Press **Next month** three times, a second apart. In April, bed 5 says "Ripe, 6 hands".
6. Press **Taste** on bed 5. The note says "Not one seed!"

Now sell the bunch at the stall, and spread the plant by side shoots. Leela next door suggests each
step from there, and the almanac below the garden has the details and the keys.

## What's proved, and what's only tested

A **proved** rule holds for every game and every move. A **tested** one has been tried on examples.

| Subject | Proved | Only tested |
|-|-|-|
| Breeding | What a seedling inherits, and its odds | That the dice are fair |
| The garden | What each move changes, and what blight does | The opening beds, the weather, and the figures for sets, seeds, hands and a tasting's surprise |
| Money | The limits on prices, and every tip and prize | Customers' wishes, exact stars and prices, the takings and the game's balance |
| Feasts | The recipes, and what an order takes | That hosts, recipes, valleys and customers vary |
| Leela | That the advice below is true and in time | Which advice she picks |
| The page | That it checks before a sale, a dig or the game's end | All that it draws and says, that it doesn't panic, Undo, double presses, saves and tabs |

The proofs take the game's tables and its random numbers as given. Undo and New game are outside
them, since they replace the whole game. Most of the claims are in
[promises/](site/src/rules/promises), in the files named below.

## The rules

### Every move

**Proved** (permission.stet, changes.stet, reasons.stet):

- A move is accepted just when the rules allow it, and changes only what it should of the beds,
  notebook, tray, coins, barrel and calendar. No variety's sets or parents ever change.
- A refused move changes nothing, no move panics, and your coins never go below zero.
- The reason that's given for a refusal is true. It may be any of several, so a side shoot may ask
  for water and then for a bed. A cross asks for water only if that's all it lacks, and the barrel
  has enough.

### Breeding

**Proved** (breeding.stet, odds.stet):

- Sets are inherited whole. A seedling has exactly half of each parent's sets, and no others.
- There's one cross a month. Two grown plants with water can always make it, unless one has three
  sets, and then they never can. Its three seedlings wait in a tray until the next cross.
- A fruit is seedless just when its plant has three sets, and no seedless variety is a parent. The
  wild ancestors always have their own sets, and are seedy.
- Each seedling is one of the 36 possible children that the forecast counts, picked by its own two
  throws of a die. A chance of resistance is the share of those that resist, to the nearest percent,
  so 0% and 100% always come true.

**Only tested:** the dice are fair and independent, over 2,400 games for each kind of cross.

### Planting and blight

**Proved** (planting.stet, sickness.stet):

- A plant gets into a bed only as a seedling from the tray, as a side shoot, or as a lost ancestor
  that the forager sells back for 250 coins.
- A seedling keeps its sets and is planted only once, and a shoot has its parent's sets and its
  blight. So a variety with three sets spreads only by shoots, and is gone with its last plant.
- Only digging removes a plant. Drought stops its growth, and blight shrinks its bunch.
- A plant gets a step sicker each month, up to three steps, just when a blight has come that none of
  its sets resists. So plants with the same sets, in any order, sicken together. Nothing cures
  blight, and nothing else shrinks a bunch.

**Only tested:** blights arrive in months 10 and 19, and stay. One wild set resists each, and which
one depends on the game's valley. In every valley, two ancestors can have a seedless child that
resists both.

### Tasting and names

**Proved** (fruit.stet, selling.stet): the guess at a flavor is the rounded average of the sets. The
real flavor is within a point of it in sweetness and in starch, and depends only on which sets they
are. A variety has to be tasted before it's sold or delivered.

**Only tested:**

- Until a variety is tasted, its ring on the chart is dashed, sits at the guess, and is called a
  guess. If the plant is marked Recipe, the chart adds that its fruit will be in the diamond.
- A variety is named only at its tasting. The name is saved as it's typed, and a blank one keeps the
  made-up name.

### Prices and tips

**Proved** (selling.stet, tipping.stet, app.stet):

- A hand's price is 1 to 10 coins, at most 4 if it has seeds, and 10 just when it's seedless and
  within a point of the customer's wish, which is five stars. More hands, fewer seeds or a flavor
  nearer to the wish never lowers a price.
- A regular adds a tip of 20 coins, whatever the bunch's size, just when they give five stars to a
  fruit that's new to them. It's new until they've bought one with the same sweetness, starch and
  seeds. After that they never tip for it, from any plant and after any run of moves.
- Neither a delivery, a sale to someone else nor any other move uses up their first time.
- Names, sets and parents earn nothing. A price depends only on the bunch's size and fruit, and a
  tip only on that fruit and those that the regular has bought.
- A sale pays the price and the tip that were offered, and every sell button first checks that its
  offer still stands. A customer's best offer is their highest, tip included.

**Only tested:**

- A customer's bubble shows their best offer, and in a tie it's the bunch in the earlier bed.
- A month's takings count sales, tips, deliveries and prizes. A variety's earnings leave out prizes.

### Feasts

| Feast | Open in months | Hands wanted | Prize |
|-|-|-|-|
| Birthday | 2 to 9 | 12 | 50 |
| Festival | 10 to 18 | 12 | 100 |
| Wedding | 19 to 30 | 18 | 200 |

**Proved** (recipes.stet, delivering.stet, tally.stet, marking.stet):

- Each feast has a different regular as its host, and no move changes an order. The host's recipe is
  three sets that earn their five stars, and resist every blight that has come when the order opens.
- The first two recipes are possible children of two ancestors. The wedding's is a possible
  grandchild, with one set of Elephant Horn's and one of Red Aunty's. No child of two ancestors
  would both please its host and resist both blights. Breeding a recipe in time still takes luck.
- An open order takes a ripe, tasted bunch just when its host gives the fruit five stars. It takes
  as many as you like in a month, and the host can still buy at the stall.
- The whole bunch goes, and counts toward the order. It earns the usual price, and no tip.
  A bed whose bunch has been sold or delivered has no other for the rest of the month.
- The delivery that reaches the hands wanted closes the order and pays the prize, once. An order
  that's unfilled when its last month ends is missed, and has no prize.
- A plant is marked Recipe just when it has those three sets, and then earns the host's five stars.
  Any plant that could be its parent is marked Parent. The forecast's chance of a mark is the share
  of its possible children that have one, to the nearest percent.

**Only tested:**

- Hosts and recipes depend only on the game's seed, and don't show until their order opens.
- Marks show only while an order is open, and no other plant is marked Parent.
- The order's card offers the biggest bunch that it would take, and a bed's panel offers its own. A
  filled order stays on the card until its last month ends, with all its hands, as in "19 of 18".

### The end of the game

**Proved** (closing.stet, app.stet): no button or key ends month 30 without your yes while a ripe
bunch, tasted or not, could still be sold or delivered.

**Only tested:**

- The question is asked at no other time. It says how many bunches could still be sold, if any,
  which is the fewer of the ripe bunches and the waiting customers. It also says whether the wedding
  would take one. A yes sells nothing.
- The land and all three feasts make you Master Breeder.
- In 16 games each, a simple gardener never buys the land without crossing, or after digging up the
  ancestors at once. One who keeps them buys it at least 12 times. That holds whether or not they go
  after tips. One who breeds for the feasts can be Master Breeder in every valley.

### Leela's advice

**Proved** (advising.stet):

- She suggests breeding or planting only while there are enough months left for it to bear fruit.
- She tells you to cross only if your beds have a parent with two sets, a parent with four, and each
  shield that's needed in some parent. Each could be old enough by month 27, though it may be dry.
- She never says that it's too late to breed before month 26, or while you have those parents and a
  cross is left by month 27.
- She says that your seedless plants can't breed their way out only if one is in a bed. She says
  "Blight has come" in its place only if none is.
- She sends you to the forager only up to month 21, and only for a kind of parent that's in no bed
  and not in the tray. She says that the fee is unlikely to pay only in months 22 to 25, and only if
  you lack a parent that you need.
- If she says that the tray has a seedless, resistant seedling, it has. If she names a parent there,
  it's there and fertile, and it's month 25 or earlier.
- If she says before your first sale that a bunch has seeds, or has none, you have such a bunch to
  sell. It may not be your best one.

**Only tested:**

- You need the kind of parent that she sends you to buy.
- She takes no notice of tips or orders, except that her "Sell every bunch you can" says "Sell or
  deliver" while an order is open. A delivery doesn't count as your first sale.

### Undo and starting over

**Only tested:**

- Undo goes back as far as the last tasting, cross or change of month. It doesn't go past a reload
  or another tab's move, and it leaves names alone.
- It can bring back a plant, return a seedling to the tray, or take back a prize or a tip, which can
  then be earned again.
- New game asks first, and so does digging up a variety's last plant. Play again drops the finished
  garden without asking.

### Double presses

**Only tested:** a click or tap that comes less than half a second after another does nothing in
these cases. Later clicks count, as do quick clicks on different buttons in the garden, and each
separate press of a key.

- The first was on the month's button, and so is the second, even if a dialog now covers the button.
- The first opened a dialog, and the second is within 40 pixels of it. So one press, single or
  double, never both opens a dialog and answers or closes it.

### Saves and tabs

The game is saved in the browser after every move, and tabs share that one game.

A save is **checked when it's loaded**. It gives way to a new game if it has an ancestor with other
sets, an impossible seedling, a planted variety in the tray, or more coins than that many sales and
deliveries could earn, with its tips and prizes. An edit that passes those checks isn't noticed,
since cheating doesn't matter.

**Only tested:**

- Every move is made on the newest save, and the page's checks go by it too.
- In a tab that has missed another's moves, Undo and its key, Dig up, Start over and Play again
  change nothing. They say that the garden has changed, and show the newest game. So does a yes if
  another tab has moved since the question was asked, and a sell button whose offer another tab has
  changed.
- A game reads back as it was saved, and older saves still load. One from before there were feasts
  has nothing delivered. An older save keeps its coins and takings, whether it has no tips or two
  for one fruit, and its sales count as first times.
- But for tips, the same seed and moves give what they did before there were feasts.

## Limits

These are known, and will stay as they are.

- The birthday and the festival close without asking, even if a ripe bunch would fill them.
- A cross replaces the tray without asking, even a seedling marked Recipe, or a tray that another
  tab has filled unseen.
- A double click that slips on the card's Deliver can deliver two bunches. Undo takes them back.
- A screen reader isn't told how much water a bed has, or where a forecast's rings are.
- Leela doesn't check that one cross can bring every shield together.
- A browser that's killed may lose its last minute of moves.

Stet's pages are experimental, and this one has been tried only in Chromium.

## The code

The page is HTML and SVG, written in Stet.

    stet test       # runs the tests, some of them in Chromium
    stet prove      # proves the claims
    stet release    # writes the site to site/dist

| In site/src | What it has |
|-|-|
| rules/ | The whole game as plain values and functions, with its claims. Start at game.stet |
| rules/promises/ | The proved rules, none of whose code runs |
| session.stet | The saved game, the selection, the open dialog, Undo, and what another tab's moves stop |
| questions.stet | What the page asks before something is lost |
| double_press.stet, keys.stet | What counts as one press, and the shortcuts |
| views/, art/ | The parts of the page, with their styles and tests, and the SVG drawings |
| testing/ | Every helper that tests share: games, a gardener, old saves, and ways to drive the page |

If you add a button that opens a dialog, add it to `each_opener` in double_press.tests.

The page uses Stet's look, icons, dialog, toasts, tabs, tooltips, shortcuts, data_table, tree_view
and undo. It leaves out menus and combobox, since no choice has more than a dozen options and
they're best seen side by side; sortable, since the beds' order doesn't matter; and panes and
zoomable, since the garden scales with the window. It has no code or diffs to show. The months'
takings are a plain list and not a data_table, so that all thirty fit under their chart.
