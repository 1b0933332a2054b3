# Reviews

## 2027-01-08, after "Let a sale run a few days longer"

Two small bugs, both false statements in a refusal that is itself right. I found no wrong price,
saving or eligible date, no lost data and no way to reach another developer's plans.

### What I tried
- About 44,000 random changes through the built server, compared with a day-by-day model written for
  this review: bookings, extensions, withdrawals, prices, launches, bundles and seasons' waits, with
  the offers, windows, standings, timelines and `percent_for_saving` that followed. A quarter of
  them ran on a scratch copy with a fast clock, so that sales began and ended. None differed.
- Strangers, staff and other developers; repeats; an extension racing a price and a later sale;
  `kill -9` and a restart; the previous release's data; bad bodies, odd titles and 2999-12-31.
- A bundle of 50 games with 998 sales and 5,000 regions, under 100 seasons. Extending it took 0.6 s,
  and its eligibility 1 s. A developer with 1,000 games in those regions left, and all went in 2 s.

Below, dates are in 2040, and the store's waits start at 30. A game launches on 10 January and costs
2000 in `us`, which looks back 30 days, unless it says otherwise.

### Bugs
**1. After staff change a wait, a refusal gives a false date for the next discount.**
- Input: no season has its own waits. Book 24 June to 8 July. Staff set `after_increase` to 7. Then
  `PUT /games/:id/prices/us/2040-06-01` with 2500.
- Right answer: 409 `invalidates_sale`, with a true reason, as README.md promises. Only this sale's
  wait lasts until 1 July. A new discount could begin on 8 June.
- It said: "the price in us rises on 2040-06-01, so no discount may begin until 2040-07-01". I
  withdrew the sale, set that price and booked 8 to 9 June, which was accepted. A developer who
  believes the message gives up the increase or the June sale, when they could rebook and have both.
- With the wait raised to 60 instead, it says 1 July too, but a sale on 1 July is then refused until
  31 July. A test in views.tests expects today's wording.

**2. A refusal misstates the wait that an extended sale was accepted under.**
- Input: Winter is 16 to 30 December, with its own waits of 7, 20 and 0. Book all of it, and extend
  the sale to 31 December. Then set 2500 for 26 November.
- Right answer: 409 `invalidates_sale`, as NOTES.md has it, with a true reason. README.md says that a
  sale's `waiting_periods` "are those that it was accepted under". They show 20 after an increase,
  which would end on 16 December, in time for the sale. The longer wait comes from the extension.
- It said: "the wait that the sale was accepted under would last until 2040-12-26", while
  `GET /games/:id` showed 7, 20 and 0. No reply mentions the extension as the cause.

### For the owner to decide
I saw each of these. They follow README.md or NOTES.md, but could hurt a user.

1. **An extension can silently take away a later sale's saving.** With a lookback of 60 days, book
   25% for 1 to 7 March and for 10 to 15 May. May saves 500. Extending March to the 14th gets 200,
   and May then advertises no saving. The ticket says that other sales "run as accepted".
2. **Repeating an extension undoes a withdrawal.** On 3 March, extend a running sale to 14 March, and
   then withdraw it. If the first request is sent again that day, as by a late retry, it gets 200 and
   the shop sells at the sale price through 14 March. The ticket calls a request safe to repeat.
3. **A sale from the previous release doesn't keep its waits when it's extended.** One for 1 to 7
   March, under 30, 30 and 30 and in no season, can't be extended once staff raise `after_launch` to
   60. If they raise `after_increase` instead, it's extended, but is held to 60 from then on, even
   after they lower it again. The same sale booked today keeps its 30s.
4. **A sale that's extended past its season is held to waits that it doesn't show.** In bug 2, one
   extra day moves the last day for an increase from 26 to 16 November. The extension's reply gives
   no warning. If the increase is planned first, it's the extension that's refused.
5. **A bundle with a free game gets round the lowest recent price.** With a lookback of 60 days, sell
   a game and a free one for 1000 through 30 March. The game's own 50% sale on 30 April, also 1000,
   advertises that it saves 1000. With no wait after a discount, a bundle with another free game does
   the same on 31 March. The owner has settled this, but it's shoppers who are misled.
6. **A bundle can lose a season with no warning.** Summer is 24 June to 8 July. Booking one of its
   games for 24 to 26 June gets an empty `locked_out_of`, and the bundle becomes `locked_out`.
7. **A cut changes an accepted sale's price with no warning.** A cut to 1000 on 10 June takes a 25%
   Summer sale from 1500 to 750. The owner has settled this too.

## 2027-01-08, a second look at the same code

One more small bug, which is also a false statement in a refusal that is itself right. I found no
wrong price, saving or eligible date while the clock runs forward, no lost data and no leak. The two
bugs above haven't been fixed. Dates, waits and prices are as above.

### What I tried
- A game at both quotas, with a new price each day, back-to-back sales and 100 seasons. Its
  timelines and `percent_for_saving` matched my own sums, and its reads took under 0.1 s.
- A bundle of 50 games with 999 sales of their own each, in 5,000 regions, under 100 seasons. Its
  eligibility took 5 s, or 7 s for four at once, and didn't hold up the shop window.
- Data from the first release, with a sale through 2999; a linked data folder; and a second server
  on the same data, or a journal cut in half, either of which is refused at the start.
- Leaving while adding games on six connections, and joining again under that name; staff leaving
  among 300 members; idempotency keys and page cursors used by another developer; repeated fields.
- In scenario tests that I didn't commit: midnight, a clock that's set back, and seasons that are
  running or over.

### Bugs
**1. An increase late in a sale is said to rule out every discount until its wait is over.**
- Input: Summer is 24 June to 8 July. Set 2500 for 8 July. Then book 24 June to 8 July, or read the
  game's eligibility.
- Right answer: 409 `not_eligible` and `locked_out`, with a true reason. The sale has nothing to wait
  for, and only has to end before 8 July. Extending a sale to that day says so: "the price in us
  rises on 2040-07-08, which can't be partway through a sale".
- It said, in the refusal and in `locked_out_by`: "the price in us rises on 2040-07-08, so no
  discount may begin until 2040-08-07". I then booked 24 June to 7 July, which was accepted. The
  message is true only of discounts that begin on 8 July or later, and it doesn't say that. A
  developer who believes it gives up all of Summer, when they need only give up its last day.
- A sale that runs into a later one is told the same. With 1 to 7 September booked, 25 August to 1
  September gets "no discount may begin until 2040-10-08", though one that ends by 1 August may.

### For the owner to decide
I saw each of these. None breaks README.md or NOTES.md, but each could hurt a user.

1. **Staff can be blocked by a season that they can't look up.** Opening is 16 to 18 December and has
   its own waits. On 19 December, giving Winter (16 to 30 December) its own gets `seasons_overlap`.
   NOTES.md says to remove Opening or its waits, which takes its id. The refusal doesn't name it,
   and `GET /seasons` lists only Winter, so staff have to have kept the id.
2. **An earlier launch silently brings back a price that was corrected.** Add a game at 20 by
   mistake, and set 2000 for its launch day, 10 January. Moving the launch to 3 January gets 200 with
   no warning, and its timeline has it selling for 20 through 9 January.
3. **A game can't be taken out of a region that it was added with,** even years before its launch.
   That price is dated the day that the game was added, so canceling it gets `too_late`. The game
   can't be deleted either, so it goes on sale there whenever it launches.
4. **A sale of a bundle that's sold nowhere uses up its games' season.** Bundle a game that's only in
   `us` with one that's only in `jp`. It's `eligible` for Summer, and its sale is accepted. The games
   are then `booked`, and wait afterwards, though the bundle has no offer in any region.
5. **A clock that's set back a few seconds can erase a sale that has begun.** The shop showed a 50%
   sale at 00:00 on 1 March. With the clock 5 s back, withdrawing it left no trace. A new 50% sale
   from 2 March was accepted with no wait, and advertised a saving of 1000 at the same price. The
   owner has settled that the clock is trusted.
