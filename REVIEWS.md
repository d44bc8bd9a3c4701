# Reviews

## 2027-01-08, of 52ca154

**No bug was found.** Beds are numbered from 1, as on the page.

### What was tried

All of this was in Chromium, with the built page. Touch was emulated, with no real phone.

- Twelve whole games, in all eight valleys, against a separate model of the rules. Every figure
  agreed, over 1,118 sales, 71 deliveries, 360 forecasts, 253 Undos and 52 reloads. That took in
  prices, tips, prizes, best offers, seedlings, marks, coins and each month's takings.
- Double clicks and taps on 17 buttons, holding Enter, Space or N, and keys behind dialogs.
- Two tabs, a frozen tab, one brought back by Back, and Undo after New game.
- Full storage, blocked storage and a save cut short, which all warn, and the three older saves.
- Names that are blank, too long, markup, emoji or Arabic. Ten window sizes from 320 to 1,920 wide,
  with the widest names, in which no button was hidden or cut off.

### For the owner to decide

These are worst first. None is counted as a bug, since the first needs a simulated browser and no
rule forbids the others.

1. **Undo in a tab that has missed another's moves erases them.** Water bed 1. End five months in
   another tab, which the first doesn't hear of (`store(…, is_heard: false)`). Undo in the first
   puts the save back from month 6 to month 1, with no warning. Likewise, Dig up takes a variety's
   last plant without asking, if the other tab has dug up the rest. Selling and ending a month guard
   against this. In real Chromium, a frozen tab and one brought back by Back both caught up before
   Undo could be pressed. Other browsers weren't tried.
2. **The birthday and the festival close without asking.** With seed 0, cross bed 1 with bed 4, plant
   Silk Tusk and Sunday Parrot in beds 5 and 6, and water them. In month 4, taste both and deliver
   bed 5. In month 9 the card shows 6 of 12 hands, and offers six more. Next month loses the prize
   and Master Breeder for good, and the card just goes. Only month 30 asks first, as README.md says.
3. **A double click that slips on Taste loses the only chance to name a variety.** In month 4 of that
   game, click Taste on bed 5 twice, so that the browser counts two single clicks. The second closes
   the tasting, and the name stays Silk Tusk. A reload during the tasting closes it too. Such a click
   on the card's Deliver delivers two bunches, which Undo can take back. Only the month's button
   allows for a slip.
4. **Leela can suggest a last cross that can't be made.** With seed 0, sell bed 1 to Farid, water
   bed 3, cross bed 1 with it, and dig up bed 3. Plant Sunday Parrot only in month 26. In month 27 she
   says to cross for every shield, but it's too young, and a later cross couldn't fruit in time.
5. **Twin seedlings each earn a tip.** With seed 26, the first two seedlings of beds 1 and 4 have the
   same sets. Mina tips for Silk Bangle in month 4, and offers a tip for Sunday Sickle in month 7,
   though it's the same fruit. README.md says so, and the ticket speaks only of side shoots.

## 2027-01-08, of 2b18604

**No bug was found.** This review looked where the one above didn't, whose five gaps are still open.

### What was tried

All of this was in Chromium, with the released page. Touch was emulated, with no real phone.

- The almanac, with the most varieties that a game can have, which is 94. The table had every row at
  three widths, sorted both ways by each column, and its earnings added up to the sales. Typing in
  the family tree or in "Sort by" set off no shortcut.
- 3,360 random presses shared between two tabs, with the almanac open and 21 new games among them.
  Nothing panicked. At 456 checks, a tab showed what a freshly loaded page did.
- Tasting, selling, delivering, digging and Undo by the keyboard alone. N with Ctrl, Alt, Meta, Shift
  or Caps Lock, three times at once before a blight or the ending, and after a dialog lost the focus.
- Names typed through an input method, left half composed, or with control characters or half an
  emoji. None spoiled the save.
- Playing on while storage is full, which lost nothing once there was room. An unreadable save is
  kept under `game.unread` when the new game replaces it.
- Back after the Almanac link, dark mode, high contrast, phones held sideways, and what lies under
  the pointer when a dialog opens, at 15 window sizes or more.

### For the owner to decide

These are worst first. No rule forbids them, so none is counted as a bug.

1. **A double click that slips on New game can answer its own question, and lose the garden.** In a
   window of 1,280 by 650, Start over opens under the left end of New game. Two clicks there, 0.2
   seconds apart and counted by the browser as single clicks, replaced a game in month 21 with 997
   coins. Undo can't bring it back. At 390 by 844 the buttons also meet once the page is scrolled a
   little. There, taps 0.49 seconds apart lost the game, and taps within 0.36 didn't. A double click
   that doesn't slip is safe. This is the slip of gap 3 above, with more at stake.
2. **The chart calls a guess "this fruit", and can contradict the Recipe mark.** With seed 0, cross
   bed 1 with bed 4, plant Silk Tusk and Sunday Parrot, and pick bed 6 in month 4 without tasting it.
   It's marked Recipe, but its ring is outside the diamond, above "The ring is this fruit" and "Mina's
   birthday takes seedless fruit in the diamond". Tasting moves the ring inside. Only the bars say
   "about", so a player could dig up the plant that they need. The recipe's guess is outside the
   diamond for 70 of the 144 orders of seeds 0 to 47.
3. **A cross throws away a seedling that's marked Recipe, without asking.** With seed 0, cross bed 1
   with bed 4 and plant nothing. In month 2, Sunday Parrot is marked Recipe in the tray. Cross again,
   and it's gone, beyond Undo. README.md and the dialog both say that the tray is replaced, but
   digging up a variety's last plant asks first, and can be undone.
4. **A screen reader isn't told how much water a bed has.** Its button is "Water bed 4" whether it
   has two drops or none. A dry plant says "Too dry to grow" only if it isn't ripe. The rings of a
   cross's forecast have no words either.
