# Reviews

## 2027-01-08, after "Let a sale run a few days longer"

Two small bugs, both false statements in a refusal that is itself right. I found no wrong price,
saving or eligible date, no lost data and no way to reach another developer's plans.

### What I tried
- About 44,000 random changes through the built server, compared with a day-by-day model written for
  this review: bookings, extensions, withdrawals, prices, launches, bundles and seasons' waits, with
  the offers, windows, standings, timelines and `percent_for_saving` that followed. A quarter of
  them ran on a scratch copy with a fast clock, so that sales began and ended. None differed.
- Strangers, staff and other developers; repeats; an extension racing a price and a later sale;
  `kill -9` and a restart; the previous release's data; bad bodies, odd titles and 2999-12-31.
- A bundle of 50 games with 998 sales and 5,000 regions, under 100 seasons. Extending it took 0.6 s,
  and its eligibility 1 s. A developer with 1,000 games in those regions left, and all went in 2 s.

Below, dates are in 2040, and the store's waits start at 30. A game launches on 10 January and costs
2000 in `us`, which looks back 30 days, unless it says otherwise.

### Bugs
**1. After staff change a wait, a refusal gives a false date for the next discount.**
- Input: no season has its own waits. Book 24 June to 8 July. Staff set `after_increase` to 7. Then
  `PUT /games/:id/prices/us/2040-06-01` with 2500.
- Right answer: 409 `invalidates_sale`, with a true reason, as README.md promises. Only this sale's
  wait lasts until 1 July. A new discount could begin on 8 June.
- It said: "the price in us rises on 2040-06-01, so no discount may begin until 2040-07-01". I
  withdrew the sale, set that price and booked 8 to 9 June, which was accepted. A developer who
  believes the message gives up the increase or the June sale, when they could rebook and have both.
- With the wait raised to 60 instead, it says 1 July too, but a sale on 1 July is then refused until
  31 July. A test in views.tests expects today's wording.

**2. A refusal misstates the wait that an extended sale was accepted under.**
- Input: Winter is 16 to 30 December, with its own waits of 7, 20 and 0. Book all of it, and extend
  the sale to 31 December. Then set 2500 for 26 November.
- Right answer: 409 `invalidates_sale`, as NOTES.md has it, with a true reason. README.md says that a
  sale's `waiting_periods` "are those that it was accepted under". They show 20 after an increase,
  which would end on 16 December, in time for the sale. The longer wait comes from the extension.
- It said: "the wait that the sale was accepted under would last until 2040-12-26", while
  `GET /games/:id` showed 7, 20 and 0. No reply mentions the extension as the cause.

### For the owner to decide
I saw each of these. They follow README.md or NOTES.md, but could hurt a user.

1. **An extension can silently take away a later sale's saving.** With a lookback of 60 days, book
   25% for 1 to 7 March and for 10 to 15 May. May saves 500. Extending March to the 14th gets 200,
   and May then advertises no saving. The ticket says that other sales "run as accepted".
2. **Repeating an extension undoes a withdrawal.** On 3 March, extend a running sale to 14 March, and
   then withdraw it. If the first request is sent again that day, as by a late retry, it gets 200 and
   the shop sells at the sale price through 14 March. The ticket calls a request safe to repeat.
3. **A sale from the previous release doesn't keep its waits when it's extended.** One for 1 to 7
   March, under 30, 30 and 30 and in no season, can't be extended once staff raise `after_launch` to
   60. If they raise `after_increase` instead, it's extended, but is held to 60 from then on, even
   after they lower it again. The same sale booked today keeps its 30s.
4. **A sale that's extended past its season is held to waits that it doesn't show.** In bug 2, one
   extra day moves the last day for an increase from 26 to 16 November. The extension's reply gives
   no warning. If the increase is planned first, it's the extension that's refused.
5. **A bundle with a free game gets round the lowest recent price.** With a lookback of 60 days, sell
   a game and a free one for 1000 through 30 March. The game's own 50% sale on 30 April, also 1000,
   advertises that it saves 1000. With no wait after a discount, a bundle with another free game does
   the same on 31 March. The owner has settled this, but it's shoppers who are misled.
6. **A bundle can lose a season with no warning.** Summer is 24 June to 8 July. Booking one of its
   games for 24 to 26 June gets an empty `locked_out_of`, and the bundle becomes `locked_out`.
7. **A cut changes an accepted sale's price with no warning.** A cut to 1000 on 10 June takes a 25%
   Summer sale from 1500 to 750. The owner has settled this too.
