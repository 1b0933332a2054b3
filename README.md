# Game discount waiting periods

This is an HTTP service for a game store. It works out when a game may next be discounted, so that a
developer doesn't lose a big seasonal sale by changing a price too late.

Store staff set how long a game has to wait before a discount, and announce the seasonal sales.
Developers plan their launches, regional prices and sales, and are told the dates that they can use.
A change that would invalidate an accepted sale is refused with the reason. Anyone can ask for
today's offer, whose saving is measured against the lowest recent price.

## Running it
Build the server, and start it with a first member of staff:

    stet build
    ADMIN_NAME=staff ADMIN_PASSWORD='a long staff password' tmp/main

It listens on 127.0.0.1:8080 and saves its data in data/, unless you set `HOST`, `PORT` or `DATA`.
To add a member of staff, restart it with an `ADMIN_NAME` that has never been used.

The rest of this example needs curl 7.82 or later and Python 3. In another shell, sign in as staff,
and join as a developer:

    api=127.0.0.1:8080
    field() { python3 -c "import json, sys; print(json.load(sys.stdin)['$1'])"; }
    staff="Authorization: Bearer $(curl -s $api/login --json '{"name":"staff","password":"a long staff password"}' | field token)"
    ann="Authorization: Bearer $(curl -s $api/join --json '{"name":"ann","password":"a long password"}' | field token)"

Staff add a region and a summer sale, and Ann adds a game that costs $20:

    curl -X PUT $api/regions/us -H "$staff" --json '{"currency":"USD","lookback_days":30}'
    curl $api/seasons -H "$staff" --json '{"name":"Summer","first_day":"2040-06-24","last_day":"2040-07-08"}'
    game=$(curl -s $api/games -H "$ann" --json '{"title":"Moss","launch_day":"2040-01-10","prices":{"us":2000}}' | field id)

She asks when it may be discounted. The reply says that it may from 2040-02-09, and that its price
can rise as late as 2040-05-25 without costing it Summer.

    curl $api/games/$game/eligibility -H "$ann"

She books 25% off for all of Summer, and sees that buyers will pay 1500 and save 500:

    curl $api/games/$game/sales -H "$ann" --json '{"first_day":"2040-06-24","last_day":"2040-07-08","percent":25}'
    curl "$api/games/$game/offers/us?day=2040-06-24" -H "$ann"

Then she tries to raise the price on 1 June:

    curl -X PUT $api/games/$game/prices/us/2040-06-01 -H "$ann" --json '{"amount":2500}'

That gets 409, with this message:

> that would invalidate the sale from 2040-06-24 through 2040-07-08: the price in us rises on
> 2040-06-01, so no discount may begin until 2040-07-01

## Terms
- A **product** is a game, or a bundle of one developer's games.
- A **sale** is a discount on a product, by one percentage in every region. It runs from its
  `first_day` through its `last_day`.
- A **wait**, or waiting period, is the number of days that must pass before a sale may begin.
  There's one after a launch, one after a price increase and one after another discount.
- A **season** is a store-wide event that staff announce, such as Summer. A product takes part by
  having a sale on its days, and is **locked out** if it can no longer have one on all that are
  left.
- A **window** is a run of days that a new sale may lie anywhere within.
- The **last day for a change** is the latest on which a launch or a price can take effect without
  costing a sale or a season.
- A region's **lookback period** is the days before a sale in which its lowest recent price is
  found. A sale advertises a **saving** only if it beats that price.

## Routes
Dates are UTC days, and amounts are in a currency's smallest unit. Where a path has `PRODUCT`, write
`games/:id` or `bundles/:id`.

| Who | Route | Body, or what it returns |
|-|-|-|
| Anyone | `POST /join`, `POST /login` | `name`, `password`. Whoever joins is a developer |
| | `GET /waiting-periods`, `/longest-sale`, `/regions`, `/seasons` | The store's policy. A season has its `waiting_periods`, or null |
| | `GET /store/:region/PRODUCT` | Today's `price`, `lowest_recent_price` and `saving` |
| Staff | `PUT /waiting-periods` | `after_launch`, `after_increase`, `after_discount`, in days. Each starts at 30 |
| | `PUT /longest-sale` | `days`, from 1 to 3,650, counting a sale's first and last. It starts at 30 |
| | `PUT /regions/:code` | `currency`, `lookback_days` |
| | `POST /seasons`, `DELETE /seasons/:id` | `name`, `first_day`, `last_day` |
| | `PUT` or `DELETE /seasons/:id/waiting-periods` | A season's own waits, as for the store's. If it shares a day with another that has its own, it gets 409 `seasons_overlap` |
| Developer | `POST /games` | `title`, `launch_day`, `prices` by region |
| | `POST /bundles` | `title`, and the ids of its `games` |
| | `GET /games`, `GET /bundles` | A page of their own, by `?limit=` and `?from=` the last page's `next` |
| | `GET /games/:id`, `GET /bundles/:id/sales` | A game's prices and sales, or a bundle's sales |
| | `PUT /games/:id/launch` | `day` |
| | `PUT` or `DELETE /games/:id/prices/:region/:day` | `amount` |
| | `POST /PRODUCT/sales`, `DELETE /PRODUCT/sales/:first_day` | `first_day`, `last_day`, `percent` |
| | `PUT /PRODUCT/sales/:first_day` | A later `last_day`, for a sale that's upcoming or running |
| | `GET /PRODUCT/eligibility` | `next_eligible_day`, what it's `waiting_for`, the `windows` that a sale may lie in, the `longest_sale`, and each season's `status`, its `last_day_for` each kind of change, the day to `enter_by` for each kind of price, and its `percent_for_saving` |
| | `GET /games/:id/planned-changes` | The launch and price changes to come, each with the `last_day` that it can be put off to, and its last day for the `next_season` |
| | `GET /games/:id/timeline/:region` | Every period of one price, past and planned |
| | `GET /PRODUCT/offers/:region?day=` | The offer on any day, as things stand |
| | `POST /logout`, `DELETE /me` | Leaving deletes their games and bundles. The last member of staff gets 409 `last_staff` |

## The rules in more detail
NOTES.md has the rules that must always hold, and the finer points that aren't here.

### Replies to a change
A change of launch, price or sale returns the seasons that it has just `locked_out_of`. Those are
the ones that a game has lost, and not those that only its bundles have.

If the rules refuse a change, it gets 409 with an `error` code and a `message`. For `not_eligible`
and `invalidates_sale`, there's also the `game` and the `cause`. The message in the example above
ends differently if a new sale would be told another day, as when staff have since changed that
wait. It then says "and this sale's own wait would last until 2040-07-01".

### Windows and the longest sale
The `windows` are in order of first day, and none lies within another, but two may touch or overlap.

A sale that's longer than the longest gets 409 `too_long`, unless it lies wholly within one season.
The `windows` don't allow for that. An accepted sale stands, whatever later happens to the limit or
the season.

Nor does eligibility allow for quotas. A game that has 1,000 sales or 5,000 prices is still given
dates, and one more is refused.

### A season's own waits
A sale that lies wholly within a season that has its own waits is accepted under shorter ones. Each
is the season's, or the number of days by which the sale begins after the season does if that's
more, but never more than the store's. So a season forgives only what came before it. Any other sale
has the store's waits.

A sale's `waiting_periods` are those that it's held to. They're the ones that it was accepted under,
unless an extension has raised them.

### Last days for changes
A last day is the day on which the change takes effect, so enter it by the day before. That's a
season's `enter_by`, which is null once it has gone.

A season's last day for a launch or a price is the latest that keeps the season and wouldn't itself
invalidate an accepted sale. It doesn't allow for what the change does to a later planned price. A
cut can turn that into an increase, and so be refused or cost the season.

A planned change's last day is for a change of its present kind. If a cut is brought forward to
before an earlier planned increase, the same amount can be an increase there, and be refused.

### Bringing a launch forward
An earlier launch gets 409 `launch_price` if any region has a price, of any amount, that's dated
after the new day and no later than the old one. The message names one, which has to be moved or
canceled first. That's checked after `already_launched` and `too_late`, and applies to moving back a
launch that was put off. Last days don't allow for it, so it can refuse a launch on its last day.

### Extending a sale
A sale can be extended up to and including its last day, and a bundle's is extended in all of its
games. It keeps its first day and its percentage, so the extra days have the same price and saving.
The wait after it counts from the new last day. These checks are made in order:
- A sale that can't be withdrawn gets the same status and code as that would.
- One that was withdrawn while it ran, even on its last day, gets 409 `sale_withdrawn`.
- The last day that it already has gets 200, and changes nothing.
- An earlier day gets 409 `too_short`. To end a sale early, withdraw it.
- If the whole sale would be longer than a new one may be, it gets 409 `too_long`.
- If the extra days would run into a planned price or come too near a later sale, it gets 409
  `not_eligible`.

A season's shorter waits don't help a sale outside that season. So one that's extended past it also
gets `not_eligible` unless it has waited as long as a new sale on those days would have to. Later
changes, and the last days for them, are then held to those longer waits.

### The discount that shows a saving
A season's `percent_for_saving` gives, by region, the least percentage at which the booked sale, or
else one on the days that are left, would advertise a saving as things stand, or null if none would.
A smaller discount is still accepted.

It has each region where the product is sold on that sale's first day. It's empty if the product is
locked out, or is a game that's booked through a bundle. Working it out takes time for each region
and sale. A bundle of 50 games with 999 sales each takes about 0.1 s in 40 regions, and 7 s in
5,000.

## How sure it is
The main rules are proved of the core, which is the code that works out dates and prices. No sale
begins before its own waits are over, a bundle's sale makes each of its games wait, and a saving is
measured against the exact lowest recent price. It's also proved that no route rewrites a past
price, or drops an accepted sale to make way for something else.

The rest is only tested. That includes the routes' passing the right values to and from the core,
the wording of messages, the timeline, what outsiders can learn, and crashes. The lists below say
just where each proof stops.

To check it all, run `stet prove --thorough`, and then `stet test --thorough --scripts`.

### Proved of the core
These hold for every input.
- Every sale in a game's calendar has waited after the launch, each price increase and each earlier
  discount, for the periods that it was accepted under, and no price changes partway through it. No
  edit can produce a calendar that breaks that.
- When a sale is accepted with less than the store's wait, all of its days are in one season that
  has its own waits. The launch or increase was no later than that season's first day, or the
  discount had ended before it.
- Extending a sale never carries a season's shorter waits outside that season. There it's held to at
  least the store's waits, or those of another season that has all of its days, as staff had set
  them when it was booked or extended.
- Quotas aside, each edit of a price, a launch or a sale succeeds exactly when the rules allow it,
  does what was asked and changes nothing else in the calendar. A refused one changes nothing there.
  For an extension, that takes its waits as given. That they're no longer than NOTES.md says, and so
  that it isn't refused needlessly, is only tested.
- Bringing a launch forward never changes the regular price that a game launches at, or where it's
  sold that day.
- An extension's checks come in the order above. It adds days at a sale's end in each of its games,
  keeps its first day and its percentage, and never shortens its waits. Later sales wait from the
  new last day. Every other sale keeps its dates and percentage, but a later one can lose its saving
  if the extra days fall in its lookback period.
- The cause of a refusal, or of being locked out of a season, is real. The launch, price or sale
  that it names does stand in the way, and for a bundle it names the right game. When a new sale has
  to wait, that wait ends no sooner than the day given, even within a season. The day before
  which a sale must end is the one that the later sale needs. Which of those a `message` says, and
  in what words, is only tested.
- Quotas aside, a game's or a bundle's sale is accepted exactly when it lies in one of the eligible
  windows, and is either no longer than the longest or within one season. A bundle's is then in
  every game's calendar. A product that's eligible for a season can have a sale on all of the days
  that are left.
- The lowest recent price is the least that the product cost on any day of the lookback period. A
  saving is the difference from that, with its percentage rounded down. A bundle's sale counts
  toward that bundle's lowest price only, and not its games' or another bundle's.
- Given a sale's full price and the lowest recent price, `percent_for_saving` is exactly the least
  discount that beats it. Finding those two prices, and which regions to list, is only tested.
- A product's `status` in each season is right. `locked_out_of` has exactly the seasons that a
  change has cost a game. It leaves out those that only a bundle has lost.
- A season's last days are exact for the booked sale, or else for one on the days that are left. The
  last day for a launch or a price is the latest that's in time for that sale and doesn't itself
  invalidate an accepted sale of any of the product's games. `discount_end` is the latest that an
  earlier discount may end. If several sales are booked, that it's the first is only tested.
- A price can be entered on any day through its `enter_by`, and on none after, so long as it doesn't
  itself invalidate a sale and no later price is planned in its region.
- Every planned change is listed. Putting one off to any day through its `last_day`, or to its last
  day for the `next_season`, leaves every accepted sale valid. Putting it off no further than that
  second day costs no season. That those days aren't needlessly early is only tested.
- Today's offer doesn't depend on anything that's planned for later, but for the last day of the
  sale that's running. That the routes give away nothing else is only tested.

### Proved of the saved data
These hold for every route, and are checked on every write too. The proofs trust the library's
store, its sign-in and the server's clock, and assume that data from an earlier release kept the
same rules.
- A new sale has the waits that staff have set for its days, the store's or a season's, and is no
  longer than they allow unless it's within one season. An extended sale keeps to that length too.
  Past the end of a season that shortened its waits, it's held to at least those of a new sale.
- An accepted sale keeps its dates and percentage, unless the change withdraws it or adds days at
  its end, and does nothing else to that game's calendar. The compiler checks that only the two
  withdrawal routes can withdraw one, and only the two extension routes can extend one. That they
  pick the sale and the day that were asked for is only tested.
- A sale that's withdrawn while it runs ends that night, and no later change gives it another day.
- A game costs what it did on every day through today, and a new game has no past.
- A bundle's sale is in all of its games and no others, so its offer is the same whichever game it's
  read from, and each of them waits after it. The proof starts from an empty store.
- Developers change only their own games and bundles, a bundle is never edited, only staff change
  the policy, and a region keeps its currency.

### Only checked on every write
A write saves nothing if it would go over a quota, give two seasons that share a day their own
waits, or delete a game or a bundle. Those go only when their developer leaves.

### Only tested
- The routes give the core the right day, waits, seasons and lookback period, and send its answers
  correctly. Generated plans go through both the server and the core, and are compared.
- The timeline agrees with a day-by-day model, as do the core's other answers and its reasons.
- A sale at the `percent_for_saving` advertises a saving, and a smaller one doesn't. Generated plans
  book both. The prices behind it are compared with the model, and with the proved offers.
- A `message` gives true advice. For generated plans, its dates are tried on the model, and one that
  speaks for every discount is compared with what a new sale is told.
- A sale's `waiting_periods` are the waits that it's held to.
- A sale's extra days show the same price and saving, and a refused extension names the earliest
  thing in its way.
- Outsiders can't tell that an unreleased game exists, or what's coming for a game or a bundle
  that's already out. The tests find new routes by themselves. How long a reply takes isn't
  compared.
- The last member of staff can't leave, even if all of them try at once. The compiler checks that
  the function that refuses them is the only one that removes a member, and that none disables one
  or changes their role.
- The rules hold through crashes and simultaneous requests.
- The built server works at its limits, where test/largest.py and slow/largest.sh run it.
