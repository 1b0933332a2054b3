import ./model { Market, Target, horizon }
import ./offers
import ./samples { alone, game, no_waits, pair, price, sale }
import ./world { World }

// Compares the steps with the offers, which are proved, on each day from `first` up to `until`.
fn check_steps(product: Product, region: Str, lookback: LookbackDays, first: Day, until: Day) {
  steps = PriceSteps(product, Discounts(product), region)
  for day in first..until {
    offer = offers.offer(product, region, lookback, day)
    percent = offers.running_sale(product, day)?.percent
    expect steps.full_price_on(day).map(full => less(full, percent)) == offer?.price
    if (offer?.sale?.first else day) == day {
      expect steps.lowest_before(day, lookback) == offer?.lowest_recent_price
    }
  }
}

type Week = Int where 1 <= it <= 7

test "the steps agree with the offers" (plan: List<world.Step>, lookback: Week) {
  var planned = World()
  planned.waits = no_waits  // so that more sales are accepted, and some touch
  for step in plan { _ = planned.take_step(step) }
  for target in [Target.game(0), Target.game(1), Target.bundle] {
    for market in Market.all {
      check_steps(planned.product(target), market.name, lookback, 0, horizon)
    }
  }
}

test "changes on one day count as one" {
  var moss = game(), fern = game()
  for (first, last, percent) in [(110, 112, 50), (113, 114, 20)] {
    moss.book(Sale { ..sale(first, last, percent), waits: no_waits }, today: 90)
  }

  // Part of the way through each day's changes, the price is lower than anyone pays.
  moss.set_price("us", price(95, 1), today: 90)
  moss.set_price("us", price(96, 2_000), today: 90)
  moss.set_price("us", price(115, 1_900), today: 90)
  fern.book(Sale { ..sale(105, 109, 90), waits: no_waits }, today: 90)
  fern.set_price("us", price(110, 1_500), today: 90)
  check_steps(each(alone(moss), pair(moss, fern)), "us", each(1, 5), 90, 130)
}
