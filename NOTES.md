# Notes

## Rules that must always hold
1. No game is discounted while it's waiting after its launch, a price increase or another discount.
2. A sale that was accepted runs as accepted, unless its developer withdraws it or extends it, which
   only adds days at its end. A change that would invalidate it is refused with the reason, and
   changes nothing.
3. An advertised saving is measured against the exact lowest price in the region's lookback period,
   and is never overstated.
4. A bundle's discount starts the waiting period for every game in it.
5. The dates that I'm told can be relied on, with a season's waits as without, so long as my game is
   within its quotas. If I'm told that a date is eligible, a sale on it is accepted, unless it's too
   long. If I'm told that I'm eligible for a season, a sale on all of its remaining days is
   accepted. If I'm told the last day for a change, making a change of that kind on that day doesn't
   cost me the sale. On its last day for a season, a change of that kind never itself invalidates a
   sale of mine or costs me that season, and I can still enter it on its `enter_by` day.
6. Nobody can rewrite what a game has already cost.
7. Only I can see or change my plans, and only staff can change the store's policy.
8. No sale is newly accepted for, or extended to, longer than staff allow, unless it's within one
   season.
9. A store that has staff never loses them all.
10. A season's waits never help a sale that has a day outside that season. They never shorten the
    wait after a launch or an increase that's later than its first day, or after a discount that ran
    on any of its days.
11. A sale at the `percent_for_saving` that I'm told advertises a saving in that region, and a
    smaller one doesn't.
12. A game waits after an extended sale, its own or a bundle's, just as if the sale had been booked
    at that length.
13. A sale that I withdraw never runs past that night.
14. Bringing a launch forward never changes the regular price that my game launches at, or where
    it's sold that day.
15. Every reason is true, and a sale's `waiting_periods` are the waits that it's held to.

## Other rules
These are the ones that neither SPEC.md nor README.md gives.

### Days and waits
- Prices and sales change at 00:00 UTC. The server's clock is trusted, so if it's set back past
  midnight, that day can be changed again.
- Prices, sales, seasons and a moved launch are planned for tomorrow at the earliest. A new game may
  launch today, but not earlier, so an existing catalog's history can't be imported.
- A wait counts whole days. With 30, a launch or an increase on 1 March allows a sale from 31 March,
  and a discount whose last day is 1 March allows one from 1 April.
- Staff may change a wait at any time, the store's or a season's. An accepted sale keeps its own,
  whether the new ones are longer or shorter, and even if its season is removed. If they're the
  store's, they're good for any extra days, and if they're a season's, through that season's last
  day. A sale that's extended past that is held to the longer of each of its own and a new sale's.
  One that was booked before sales could be extended doesn't record whose waits it has, so any
  extension of it counts as past that.
- A season that's over is no longer listed, but its own waits count for `seasons_overlap` until
  staff remove it or them.

### Prices
- A price change on or before the launch day only sets the launch price, and isn't an increase. A
  region's first price after the launch is one. A cut starts no wait.
- A sale is one percentage in every region, so an increase in any region makes the whole game wait.
- No price may be set for a day after a sale's first and before it has ended, even to the same
  amount.
- Setting a price for a day that has one replaces it. To put a change off, set the same price on the
  later day, and then cancel the earlier one. A price may be put off past the end of the sale that
  limits it.

### Sales
- An accepted sale fixes its dates and percentage, but not its price. A cut before it, or a price
  that's canceled or put off past it, changes its price and saving with no warning.
- Seasons that touch or overlap don't add up to allow a longer sale. A sale that's both too long and
  not eligible gets `too_long`.
- The wait after a sale that's withdrawn while it runs starts that night, and withdrawing it again
  that day gets 200. One that's withdrawn before it begins is gone, and booking its days again makes
  a new sale, under today's waits.
- An extension that's repeated under its `idempotency-key` gets its first reply and changes nothing,
  even if the sale has since been withdrawn.
- A withdrawal that was made by a release without `sale_withdrawn` isn't remembered, so that sale
  can be extended until that night.

### Reasons
- If several things stand in the way of a new sale, the reason names the one that lasts longest. For
  an extension it names the earliest, and for a bundle's, the earliest in the first game that has
  any.
- A sale is never told to wait for something that comes after its first day. An increase or a
  region's first price is then said to be partway through it. A later sale is named, with the day
  before which this one must end, which comes from that later sale's own wait.
- A reason never says that no discount may begin until some day if a season's waits would let one
  begin sooner after the launch, increase or discount that it names. When a change would invalidate
  a sale, it says so only if a new sale on the same days would be told that day, and nothing else
  would stop it.

### Seasons and last days
- A product is `booked` for a season if it has a sale that begins in the season or covers it, which
  for a game may be a bundle's. Otherwise it's `locked_out` unless a sale could run on all of the
  season's remaining days. If several sales make it `booked`, its last days and `percent_for_saving`
  are for the first of them, even if that's over.
- A change that locks a game out of a season is refused only if a sale has been accepted for that
  season. Otherwise it can be undone until its day comes.
- A last day for a season moves back from each accepted sale under that sale's own waits, even one
  that's over. So it may be a day that has gone.
- A planned change's `last_day` also stops short of that region's next change, and a launch price's
  stops at the launch. It's null if nothing limits it.
- A planned change's `next_season` is the one that leaves it the earliest last day, of those whose
  booked sale, or else whose last day, isn't before the change. In a tie, it's the first to begin.
  Only then does that day stop short of the region's next change, and move back from accepted sales.
  It can be later than the change's own `last_day`, though a sale refuses some of the days between.

### Savings
- A sale's price is rounded down. Its lookback period is the days just before its first, so its
  saving is the same throughout. With no sale, it's the days just before the one asked about.
- Days on which a product couldn't be bought don't count toward its lowest price, so a sale on
  launch day advertises no saving. A cut in the regular price advertises none either.
- A new lookback period applies at once, to running and past sales too. A region can't be removed.

### Bundles
- A bundle has 2 to 50 of one developer's games, and no two bundles have the same set. A different
  set is a different bundle, even if the extra game is free. Neither a game nor a bundle can be
  renamed.
- A bundle costs what its games cost that day, less its own discount, and is sold only where and
  when all of them are. It can be eligible, and have a sale, even if that's nowhere. Its lowest
  price counts days before it was created, and creating it starts no wait.
- A bundle's sale counts as a sale of each of its games, so it waits as theirs would, and a game and
  its bundle are never on sale at once. It can only be withdrawn or extended through the bundle.

### Accounts and limits
- Nothing limits a developer's rate of changes.
- `DELETE /me` asks an old session for its password before it says `last_staff`.
- Dates are from 1970 to 2999, waits up to 3,650 days, lookback periods 1 to 730 days, amounts 0 to
  10^12, discounts 1 to 100 percent and titles up to 200 bytes. There may be 100 seasons to come,
  and a developer may have 1,000 games and 1,000 bundles. A game's quotas count its past prices and
  sales.
