import ./samples {
  alone, game, game_with_sale, only_summer, pair, price, sale, store_only, summer, waits,
}

fn prospect(product: Product, today: Day = 90) -> Prospect {
  prospects(product, only_summer, store_only, today)[0]
}

test "an increase after the deadline locks a game out" {
  deadline = prospect(alone(game())).deadlines.price_increase
  late_by = each(0, 1)
  var calendar = game()
  calendar.set_price("us", price(deadline + late_by, 2_500), today: 90)
  expect (prospect(alone(calendar)).standing is :eligible) == (late_by == 0)
}

test "a sale is for a season if it begins in it or covers it" {
  (first, last, is_booked) =
    each((200, 200, true), (210, 220, true), (190, 210, true), (190, 209, false), (211, 220, false))
  var calendar = game()
  calendar.book(sale(first, last), today: 90)
  expect (prospect(alone(calendar)).standing is :booked) == is_booked
}

test "a bundle's sale counts for its games, but a game's locks the bundle out" {
  var bundle = pair(game(), game())
  bundle.book(bundle.sale(summer.span, 10, samples.store_only), samples.limit, today: 90)
  expect prospect(bundle).standing is :booked
  expect prospect(alone(bundle.items[1].calendar)).standing is :booked
  expect prospect(pair(game_with_sale(), game())).standing is :locked_out(_)
}

test "a game can join a season that has begun" {
  late = prospect(alone(game()), today: 205)
  expect late.standing is :eligible and late.span == Span { first: 206, last: 210 }
}

test "a booked sale's deadlines come from the waits that it was accepted under" {
  expect prospects(
    alone(game_with_sale()),
    only_summer,
    WaitPolicy { store: samples.no_waits },
    today: 90,
  )[0].deadlines.price_increase == 180
}

test "a last day moves back by the other sale's own waits, even to a day that has gone" {
  var calendar = game()
  calendar.book(Sale { ..sale(170, 185), waits: Waits { ..waits, after_increase: 45 } }, today: 90)
  expect prospect(alone(calendar), today: 190).deadlines
    == Deadlines { launch: 140, price_increase: 125, other_price_change: 200, discount_end: 189 }
}

type Near = Int where 170 <= it <= 225

test "the warning and the eligibility agree on who is locked out" (
  changes: List<(Near, Bool)>,
  sales: List<Near>,
  today: Near,
) {
  var calendar = game()
  for (day, is_high) in changes {
    calendar.set_price("us", price(day, if is_high { 2_500 } else { 1_500 }), today: 90)
  }

  for first in sales {
    calendar.book(sale(first, first + 3), today: 90) catch _ {}
  }

  product = alone(calendar)
  day = min(today, 209)
  expect within_reach(product.items[0], only_summer, store_only, day).is_empty()
    == (prospect(product, day).standing is :locked_out(_))
}
