# Notes

## Open questions about the spec
- **Is a day the same everywhere?** Taken as yes: every date is a UTC day, and prices and sales
  change at 00:00 UTC.
- **May staff lengthen a wait if that would invalidate an accepted sale?** Taken as yes, but the sale
  keeps the waits that it was accepted under, whether the new ones are longer or shorter. Refusing
  would let any developer's booking stop the store from changing its policy.
- **Is a sale regional?** Taken as no: it's one percentage in every region, so an increase in any
  region makes the whole game wait.
- **May a game and its bundle be on sale at once?** Taken as no: a bundle's sale counts as a sale of
  each of its games, so it waits as theirs would.
- **Does a bundle's sale lower a game's own lowest recent price?** Taken as no, since the game
  couldn't be bought alone for less.
- **Is a sale that doesn't beat the lowest recent price refused?** Taken as no: it runs, and
  advertises no saving.
- **Is a change that locks a game out of a season refused?** Only if a sale has been accepted for
  that season. Otherwise the reply names the seasons that were lost, and the change can be undone
  until its day comes.

## Rules that must always hold
1. No game is discounted while it's waiting after its launch, a price increase or another discount.
2. A sale that was accepted runs as accepted, unless its developer withdraws it. A change that would
   invalidate it is refused with the reason, and changes nothing.
3. An advertised saving is measured against the exact lowest price in the region's lookback period,
   and is never overstated.
4. A bundle's discount starts the waiting period for every game in it.
5. If I'm told that a date is eligible, a sale on it is accepted. If I'm told the last day for a
   change, making it on that day doesn't cost me the sale.
6. Nobody can rewrite what a game has already cost.
7. Only I can see or change my plans, and only staff can change the store's policy.
