import ./samples { game, game_with_sale, price, sale }

test "a game can't have launched in the past" {
  expect Calendar(launch: 89, Map(), today: 90) fails PastLaunch { earliest: 90 }
  expect Calendar(launch: 90, Map(), today: 90).launch == 90
}

test "a sale waits after the launch, and begins tomorrow at the earliest" {
  var calendar = game()
  expect calendar.book(sale(129, 135), today: 100) fails :blocked(_, :launch(100))

  expect calendar.book(sale(130, 135), today: 130) fails :blocked(_, :past(130))
  calendar.book(sale(130, 135), today: 129)
}

test "a sale waits after an earlier one, and leaves a later one its wait" {
  var calendar = game()
  calendar.book(sale(200, 204), today: 100)
  expect calendar.book(sale(214, 214), today: 100) fails :blocked(_, :discount(_, _))

  expect calendar.book(sale(180, 190), today: 100) fails :blocked(_, :later_sale(_, _))

  expect calendar.book(sale(150, 250), today: 100) fails :blocked(_, block)
    and block.until(samples.waits) == 215

  calendar.book(sale(215, 215), today: 100)
  calendar.book(sale(180, 189), today: 100)
  expect calendar.sales.map(each_sale => each_sale.span.first) == [180, 200, 215]
}

test "with no waits, sales may touch but not overlap" {
  waits = samples.no_waits
  var calendar = game()
  calendar.book(Sale { ..sale(100, 104), waits }, today: 90)
  expect calendar.book(Sale { ..sale(104, 106), waits }, today: 90) fails :blocked(_, _)
  calendar.book(Sale { ..sale(105, 106), waits }, today: 90)
}

test "an increase in one region makes a sale wait, and a cut doesn't" {
  var calendar = game()
  calendar.set_price("eu", price(150, 1_801), today: 100)
  calendar.set_price("us", price(170, 1_000), today: 100)
  expect calendar.book(sale(169, 169), today: 100) fails :blocked(_, :increase("eu", 150))

  calendar.book(sale(170, 175), today: 100)
}

test "a price can't rise too soon before an accepted sale, or change during it" {
  var calendar = game_with_sale()
  expect calendar.set_price("us", price(181, 2_001), today: 100) fails :invalidates(harmed, _)
    and harmed == sale(200, 204)
  expect calendar.set_price("us", price(204, 1_000), today: 100) fails :invalidates(
    _,
    :price_change("us", 204),
  )

  calendar.set_price("us", price(180, 2_001), today: 100)
  calendar.set_price("us", price(205, 3_000), today: 100)
}

test "a new region's first price counts as an increase" {
  var calendar = game_with_sale()
  expect calendar.set_price("jp", price(181, 1), today: 100) fails :invalidates(_, _)
  calendar.set_price("jp", price(180, 1), today: 100)
  calendar.cancel_price("jp", 180, today: 100)
  expect calendar == game_with_sale()
}

test "no edit can turn a planned cut into a late increase" {
  var calendar = game_with_sale()
  calendar.set_price("us", price(150, 3_000), today: 90)
  calendar.set_price("us", price(195, 2_500), today: 90)
  expect calendar.set_price("us", price(160, 1_000), today: 90) fails :invalidates(
    _,
    :increase("us", 195),
  )

  expect calendar.cancel_price("us", 150, today: 90) fails :invalidates(_, :increase("us", 195))
}

test "a price can't be set or canceled once its day has begun" {
  var calendar = game()
  expect calendar.set_price("us", price(150, 1_000), today: 150) fails :too_late(151)
  calendar.set_price("us", price(150, 1_000), today: 149)
  expect calendar.cancel_price("us", 150, today: 150) fails :too_late(151)
  expect calendar.cancel_price("us", 151, today: 149) fails :no_such_price
}

test "a launch can slip until it would invalidate a sale" {
  var calendar = game_with_sale()
  expect calendar.move_launch(171, today: 99) fails :invalidates(_, :launch(171))

  expect calendar.move_launch(170, today: 100) fails :already_launched
  expect calendar.move_launch(99, today: 99) fails :too_late(100)
  calendar.move_launch(170, today: 99)
}

test "an earlier launch can't pass the launch price" {
  var calendar = game()
  calendar.set_price("us", price(100, 3_000), today: 90)
  expect calendar.move_launch(99, today: 90) fails :launch_passes_price("us", 100)
  expect calendar.move_launch(99, today: 100) fails :already_launched
}

test "a withdrawn sale vanishes if it hasn't begun, and otherwise ends tonight" {
  var calendar = game_with_sale()
  calendar.withdraw(200, bundle: none, today: 199)
  expect calendar.withdraw(200, bundle: none, today: 199) fails :no_such_sale

  calendar = game_with_sale()
  calendar.withdraw(200, bundle: none, today: 200)
  expect calendar.sales == [Sale { ..sale(200, 200), is_withdrawn: true }]
  expect calendar.withdraw(200, bundle: none, today: 201) fails :sale_is_over
}

fn Calendar.extend_first(edit self, last: Day, today: Day) {
  was = copy @sales[0]
  @extend(was, was.extended_to(last, samples.store_only), today)
}

test "an extension is refused for the first thing that it runs into" {
  var calendar = game_with_sale()
  calendar.book(sale(220, 221), today: 100)
  calendar.book(sale(232, 232), today: 100)
  expect calendar.extend_first(each(210, 240), today: each(100, 204)) fails :cannot_extend(
    _,
    :later_sale(Span { first: 220, last: 221 }, _),
  )

  calendar.set_price("eu", price(209, 900), today: 100)
  expect calendar.extend_first(240, today: 204) fails :cannot_extend(_, :price_change("eu", 209))

  calendar.extend_first(208, today: 204)
  expect calendar.sales.map(one => one.span.last) == [208, 221, 232]
}
