import ./samples { game, sale }

test "a game can't have launched in the past" {
  expect Calendar(launch: 89, Map(), today: 90) fails :too_late(90)
  expect Calendar(launch: 90, Map(), today: 90).launch == 90
}

test "a sale waits after the launch, and begins tomorrow at the earliest" {
  var calendar = game()
  expect calendar.book(sale(129, 135), today: 100) fails :blocked(Block { cause: :launch(100), .. })
  expect calendar.book(sale(130, 135), today: 130) fails :blocked(Block { cause: :past, .. })
  calendar.book(sale(130, 135), today: 129)
}

test "a sale waits after an earlier one, and leaves a later one its wait" {
  var calendar = game()
  calendar.book(sale(200, 204), today: 100)
  expect calendar.book(sale(214, 214), today: 100) fails :blocked(Block { cause: :discount(_), .. })
  expect calendar.book(sale(180, 190), today: 100) fails :blocked(Block {
    cause: :later_sale(_),
    ..,
  })

  expect calendar.book(sale(150, 250), today: 100) fails :blocked(Block { until: 215, .. })

  calendar.book(sale(215, 215), today: 100)
  calendar.book(sale(180, 189), today: 100)
  expect calendar.sales.map(each_sale => each_sale.span.first) == [180, 200, 215]
}

test "with no waits, sales may touch but not overlap" {
  waits = Waits { after_launch: 0, after_increase: 0, after_discount: 0 }
  var calendar = game()
  calendar.book(Sale { ..sale(100, 104), waits }, today: 90)
  expect calendar.book(Sale { ..sale(104, 106), waits }, today: 90) fails :blocked(_)
  calendar.book(Sale { ..sale(105, 106), waits }, today: 90)
}
