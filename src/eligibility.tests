import ./samples { alone, game, game_with_sale, pair, price, sale, store_only }

fn outline(product: Product, today: Day) -> List<(Int, Int)> {
  windows(product, store_only, today).map(span => (Int(span.first), Int(span.last)))
}

test "the windows lie between the waits, and begin tomorrow at the earliest" {
  expect outline(alone(game_with_sale()), today: 90) == [(130, 189), (215, final_day)]
  expect outline(alone(game_with_sale()), today: 188) == [(189, 189), (215, final_day)]
  expect outline(alone(game_with_sale()), today: 189) == [(215, final_day)]
}

test "a cut splits a window without costing a day" {
  var calendar = game()
  calendar.set_price("eu", price(150, 900), today: 90)
  expect outline(alone(calendar), today: 90) == [(130, 149), (150, final_day)]
}

test "a bundle is eligible only when all of its games are" {
  var fern = game()
  fern.set_price("us", price(210, 2_500), today: 90)
  bundle = pair(game_with_sale(), fern)
  expect outline(bundle, today: 90) == [(130, 189), (230, final_day)]
  expect Obstacles(bundle, store_only, today: 90).longest(Span { first: 212, last: 212 })?.game
    == "fern"
}

test "a game that's on sale for good has no window" {
  var calendar = game()
  calendar.book(sale(130, final_day), today: 90)
  expect outline(alone(calendar), today: 90).is_empty()
}
