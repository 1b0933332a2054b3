import ./samples { alone, game, game_with_sale, pair, price, sale }

test "a sale's price holds from its first day through its last" {
  product = alone(game_with_sale())
  expect [99, 100, 199, 200, 204, 205].map(day => price_on(product, "us", day))
    == [none, 2_000, 2_000, 1_000, 1_000, 2_000]
  expect price_on(product, "jp", 200) is none
}

test "one cheap day counts until it leaves the lookback period" {
  var calendar = game_with_sale()
  calendar.set_price("us", price(170, 1_500), today: 90)
  calendar.set_price("us", price(171, 2_000), today: 90)
  day = each(200, 204)
  expect offer(alone(calendar), "us", lookback: 30, day)?.saving
    == Saving { amount: 500, percent: 33 }
  expect offer(alone(calendar), "us", lookback: 29, day)?.saving
    == Saving { amount: 1_000, percent: 50 }
}

test "a sale that only matches a recent one advertises no saving" {
  var calendar = game_with_sale()
  calendar.book(sale(215, 216), today: 90)
  expect offer(alone(calendar), "us", lookback: 30, 215) == Offer {
    price: 1_000,
    lowest_recent_price: 1_000,
    sale: Span { first: 215, last: 216 },
    saving: none,
  }
}

test "a sale on launch day has no price to save against" {
  var calendar = game()
  calendar.book(Sale { ..sale(100, 104), waits: samples.no_waits }, today: 90)
  expect offer(alone(calendar), "us", lookback: 30, 102)
    is some(Offer { price: 1_000, lowest_recent_price: none, saving: none, .. })
}

test "a cut in the regular price isn't advertised as a saving" {
  var calendar = game()
  calendar.set_price("us", price(150, 999), today: 90)
  expect offer(alone(calendar), "us", lookback: 30, 150)
    == Offer { price: 999, lowest_recent_price: 2_000, sale: none, saving: none }
}

test "a bundle's saving allows for a recent sale of one of its games" {
  var bundle = pair(game_with_sale(), game())
  bundle.book(
    bundle.sale(Span { first: 220, last: 225 }, 40, samples.store_only),
    samples.limit,
    today: 90,
  )
  expect offer(bundle, "us", lookback: 30, 220)
    is some(Offer { price: 2_400, lowest_recent_price: some(3_000), .. })
  expect offer(alone(bundle.items[1].calendar), "us", lookback: 30, 222)
    == Offer { price: 2_000, lowest_recent_price: 2_000, sale: none, saving: none }
}

expect discounted(999, 50) == 499 and discounted(999, 100) == 0
expect least_percent(0, 5) == 1 and least_percent(999, 1) == 100 and least_percent(5, 0) is none
