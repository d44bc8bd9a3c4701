# A Banana Without Seeds

A garden game in HTML and SVG. The wild bananas behind your chip stall are delicious and full of
hard seeds. You have eight beds and thirty months to breed something better, and to save the 1,500
coins that will buy the land.

Taste a ripe plant, and sell its bunch to someone at the stall. Pick a plant with two chromosome
sets and cross it with one that has four, for seedlings that are seedless and sterile. Keep them
watered, and spread the best by side shoots. Think twice before you dig up their seedy ancestors,
since leaf blight is coming. Leela next door suggests each step, and the almanac below the garden
has the details and the keys. The game is saved in the browser after every move.

It's written in Stet, whose pages are experimental. It has been tried only in Chromium.

    stet run --watch    # serves it on port 8080, with Node 22.15 or later
    stet test           # runs the tests, some of them in Chromium
    stet prove          # proves the claims
    stet release        # writes the site to site/dist

## The rules that it keeps

These are **proved** for every game, for calls that return without a panic. Most of the claims are
in [promises/](site/src/rules/promises).

- A seedling has exactly half of each parent's sets and no others, and keeps them when it's planted.
- Two grown plants with water can always make the month's cross, unless one has three sets, and then
  they never can.
- A fruit is seedless just when its plant has three sets, and no seedless variety is a parent.
- A side shoot has its parent's sets, and is as sick as its parent. Plants with the same sets that
  are equally sick are still so a month later.
- A customer pays the same for two bunches with the same size, sweetness, starch and seeds, whatever
  plants bore them. Fewer seeds, or a flavor nearer to their wish, never lowers the price of a hand.
- No variety's sets ever change, and only digging removes a plant.
- A refused move changes nothing, and your coins never go below zero.

These are **only tested**:

- That sales and plantings are accepted when they should be, and that nothing panics.
- The figures for flavors, their distance from a wish, stars and prices, and the odds of a cross.
- That blight strikes the right plants in the right months, and that in every valley two ancestors
  can have a seedless child that resists both blights.
- The balance. In 16 games each, a simple gardener never buys the land without crossing, or after
  digging up the ancestors at once. One who keeps them buys it at least 12 times.
- All that the page shows and does, including Leela's advice, saving, Undo and playing in two tabs.

## Where the brief was silent

- Sets are inherited whole. A flavor is their average, give or take a point that depends only on
  which sets they are. A variety has to be tasted before it's sold.
- There's one cross a month. Its three seedlings wait in a tray until the next cross.
- Blights arrive in months 10 and 19, and stay. One wild set resists each, and which one varies from
  game to game. Blight shrinks a bunch and drought stops its growth, but neither kills a plant.
- A forager sells back a lost ancestor for 250 coins.
- Undo goes back as far as the last tasting, cross or change of month, and not past a reload.

## The code

| In site/src | What it has |
|-|-|
| rules/ | The whole game as plain values and functions, with its claims. Start at game.stet |
| session.stet, keys.stet | The saved game, the selection, the open dialog, Undo and the shortcuts |
| views/ | The parts of the page, each with its styles and its tests |
| art/ | The SVG drawings |

The page uses Stet's look, icons, dialog, toasts, tabs, tooltips, shortcuts, data_table, tree_view
and undo. It leaves out menus and combobox, since no choice has more than a dozen options and
they're best seen side by side; sortable, since the beds' order doesn't matter; and panes and
zoomable, since the garden scales with the window. It has no code or diffs to show.
