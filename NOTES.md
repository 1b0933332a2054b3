# Notes

## Open questions about the spec
- **Is a day the same everywhere?** Taken as yes: every date is a UTC day, and prices and sales
  change at 00:00 UTC.
- **May staff lengthen a wait if that would invalidate an accepted sale?** Taken as yes, but the sale
  keeps the waits that it was accepted under, whether the new ones are longer or shorter. Refusing
  would let any developer's booking stop the store from changing its policy.
- **Is a sale regional?** Taken as no: it's one percentage in every region, so an increase in any
  region makes the whole game wait.
- **May a game and its bundle be on sale at once?** Taken as no: a bundle's sale counts as a sale of
  each of its games, so it waits as theirs would.
- **Does a bundle's sale lower a game's own lowest recent price?** Taken as no, since the game
  couldn't be bought alone for less.
- **Is a sale that doesn't beat the lowest recent price refused?** Taken as no: it runs, and
  advertises no saving.
- **Is a change that locks a game out of a season refused?** Only if a sale has been accepted for
  that season. Otherwise the reply names the seasons that were lost, and the change can be undone
  until its day comes. A withdrawn sale can only be booked again under today's waits.
- **Should that reply warn of a bundle's lost seasons too?** Taken as no: it names those that a game
  has lost. Otherwise booking a game for a season would always warn about its bundles.
- **Does an accepted sale fix its price?** Taken as no, only its dates and percentage. A cut before
  it, or a price that's canceled or put off past it, changes its price and saving with no warning.
  The alternative is to refuse such a change.
- **May a change be asked for on its last day?** Taken as no: that's the day it takes effect, so it
  has to be entered by the day before. Otherwise a day could have two prices.
- **How long may a sale last?** Taken as unlimited. Its lookback period ends as it begins, so it can
  advertise a saving for years against a price that old. Staff could be given a longest sale to set.
- **Is a bundle with one more game a new product?** Taken as yes, even if that game is free, so its
  saving ignores the smaller bundle's recent sale. Its games still wait. The alternative is to count
  the sales of bundles that overlap it.
- **Is the server's clock trusted?** Taken as yes. If it's set back past midnight, that day can be
  changed again, against rule 6. Saving the latest day would stop that, but then a clock that once
  ran ahead would start and end sales early for good.
- **May anyone be a developer?** Taken as yes, with no limit on their rate of changes. At the quotas,
  one account holds over 100 MB, and each of its bundle sales delays other writers by 0.1 to 0.5 s.
  The alternative is for staff to approve developers.

## Rules that must always hold
1. No game is discounted while it's waiting after its launch, a price increase or another discount.
2. A sale that was accepted runs as accepted, unless its developer withdraws it. A change that would
   invalidate it is refused with the reason, and changes nothing.
3. An advertised saving is measured against the exact lowest price in the region's lookback period,
   and is never overstated.
4. A bundle's discount starts the waiting period for every game in it.
5. If I'm told that a date is eligible, a sale on it is accepted. If I'm told the last day for a
   change, making it on that day doesn't cost me the sale.
6. Nobody can rewrite what a game has already cost.
7. Only I can see or change my plans, and only staff can change the store's policy.

## Other rules
- A wait counts whole days. With 30, a launch or an increase on 1 March allows a sale from 31 March,
  and a discount whose last day is 1 March allows one from 1 April.
- Prices, sales, seasons and a moved launch are planned for tomorrow at the earliest. A new game may
  launch today, but not earlier, so an existing catalog's history can't be imported.
- A price change on or before the launch day only sets the launch price, and isn't an increase. A
  region's first price after the launch is one.
- A cut starts no wait. No price may be set for a day after a sale's first and before it has ended,
  even to the same amount.
- Setting a price for a day that has one replaces it. To put a change off, set the same price on the
  later day, and then cancel the earlier one.
- A planned change's `last_day` also stops short of that region's next change, and a launch price's
  stops at the launch. It's null if nothing limits it.
- A planned change's `next_season` is the one that leaves it the earliest last day, of those whose
  booked sale, or else whose last day, isn't before the change. In a tie, it's the first to begin.
  That last day also stops short of the region's next change.
- A season's `last_day_for` is about each change itself. An earlier cut or launch can still keep a
  game out of the season, by turning a later planned price into an increase. A last day for a season
  doesn't allow for sales outside the seasons, which may refuse the change sooner.
- A sale that's withdrawn while it runs ends that night, and its wait starts then. A bundle's sale
  can only be withdrawn through the bundle.
- A sale's price is rounded down. Its lookback period is the days just before its first, so its
  saving is the same throughout. With no sale, it's the days just before the one asked about.
- Days on which a product couldn't be bought don't count toward its lowest price, so a sale on launch
  day advertises no saving. A cut in the regular price advertises none either.
- A new lookback period applies at once, to running and past sales too. A region can't be removed or
  change its currency.
- A bundle costs what its games cost that day, less its own discount, and is sold only where and when
  all of them are. Its lowest price counts days before it was created, and creating it starts no
  wait.
- A bundle has 2 to 50 of one developer's games, and no two bundles have the same set. A bundle can't
  be edited, and neither a game nor a bundle can be deleted or renamed.
- A product is `booked` for a season if it has a sale that begins in the season or covers it, which
  for a game may be a bundle's. Otherwise it's `locked_out` unless a sale could run on all of the
  season's remaining days. Removing a season leaves its sales standing.
- Limits: dates from 1970 to 2999, waits up to 3,650 days, lookback periods of 1 to 730 days, amounts
  from 0 to 10^12, discounts of 1 to 100 percent, titles up to 200 bytes, 100 seasons to come, 1,000
  games and 1,000 bundles for a developer, and 5,000 prices and 1,000 sales for a game, past ones
  included.
