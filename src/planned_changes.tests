import ./days { Span }
import ./policy { Season, Waits }
import ./prices { Amount }
import ./samples {
  alone, game, game_with_sale, only_summer, price, sale, store_only, summer, waits,
}

fn outline(calendar: Calendar, today: Day) -> List<Text> {
  planned_changes(calendar, [], today).map(change => match change.last_day {
    some(last) => "{change.kind.name} on {change.day}, by {last.day} for {last.limit.name}"
    none => "{change.kind.name} on {change.day}"
  })
}

test "each planned change has its last day, and what sets it" {
  var calendar = game_with_sale()
  for (day, amount) in [(95, 2_100), (140, 2_200), (150, 2_300), (205, 2_400)] {
    calendar.set_price("us", price(day, amount), today: 90)
  }

  calendar.set_price("eu", price(160, 900), today: 90)
  expect outline(calendar, today: 90) == [
    "launch_price on 95, by 100 for launch",
    "launch on 100, by 170 for sale",
    "price_increase on 140, by 149 for next_price",
    "price_increase on 150, by 180 for sale",
    "other_price_change on 160, by 200 for sale",
    "price_increase on 205",
  ]
  expect outline(calendar, today: 160) == ["price_increase on 205"]
}

test "a later sale with a longer wait can set the last day" {
  var calendar = game_with_sale()
  calendar.book(Sale { ..sale(220, 221), waits: Waits { ..waits, after_launch: 60 } }, today: 90)
  expect outline(calendar, today: 90) == ["launch on 100, by 160 for sale"]
}

test "a change is measured against the first season that isn't over by then" {
  var calendar = game()
  for (day, amount) in [(210, 2_100), (211, 2_200), (311, 2_300)] {
    calendar.set_price("us", price(day, amount), today: 150)
  }

  to_come: List<(Text, Season)> = [
    ("summer", summer),
    ("autumn", Season { name: "Autumn", span: Span { first: 300, last: 310 } }),
  ]
  prospects = seasons.prospects(alone(calendar), to_come, store_only, today: 150)
  expect planned_changes(calendar, prospects, today: 150).map(change => change.next_season?.day)
    == [180, 280, none]
}

// Put off past the second change, the first would become an increase, or would make the third one.
test "a price that's put off to its last day for a season doesn't cost that season" {
  changes = each<List<(Day, Amount)>>(
    [(150, 1_500), (170, 1_000)],
    [(150, 2_500), (170, 3_000), (190, 2_800)],
  )
  var calendar = game()
  for (day, amount) in changes { calendar.set_price("us", price(day, amount), today: 140) }

  prospects = seasons.prospects(alone(calendar), only_summer, store_only, today: 140)
  expect prospects[0].standing is :eligible

  last_day = try planned_changes(calendar, prospects, today: 140)[0].next_season?.day
  calendar.set_price("us", price(last_day, changes[0].1), today: 140)
  calendar.cancel_price("us", 150, today: 140)
  expect seasons.prospects(alone(calendar), only_summer, store_only, today: 140)[0].standing
    is :eligible
  expect last_day == 169
}

// Spring begins first. Its sale is either late in it, or was accepted with no wait after an
// increase.
test "a change's last day for a season doesn't cost it another" {
  (spring_ends, booked) =
    each((290, sale(280, 285)), (188, Sale { ..sale(185, 188), waits: samples.no_waits }))
  var calendar = game()
  calendar.book(booked, today: 140)
  calendar.set_price("us", price(150, 2_500), today: 140)

  to_come: List<(Text, Season)> = [
    ("spring", Season { name: "Spring", span: Span { first: 185, last: spring_ends } }),
    ("summer", summer),
  ]
  prospects = seasons.prospects(alone(calendar), to_come, store_only, today: 140)
  told = try planned_changes(calendar, prospects, today: 140)[0].next_season

  var put_off = copy calendar
  put_off.set_price("us", price(min(told.day, 200), 2_500), today: 140)
  put_off.cancel_price("us", 150, today: 140)
  expect seasons.lost(alone(calendar), alone(put_off), to_come, store_only, today: 140).is_empty()
  expect told == SeasonDeadline { id: "summer", name: "Summer", day: 180 }
}

test "a last day for a season stops short of the next price, and then moves back from a sale" {
  var calendar = game()
  calendar.book(sale(160, 165), today: 120)
  calendar.set_price("us", price(130, 2_500), today: 120)
  calendar.set_price("us", price(166, 2_400), today: 120)

  // Moved back, both seasons would have the same last day, and Spring begins first.
  calendar.book(sale(280, 285), today: 120)
  to_come: List<(Text, Season)> = [
    ("spring", Season { name: "Spring", span: Span { first: 185, last: 290 } }),
    ("summer", summer),
  ]
  prospects = seasons.prospects(alone(calendar), to_come, store_only, today: 120)
  expect planned_changes(calendar, prospects, today: 120)[0].next_season
    == SeasonDeadline { id: "summer", name: "Summer", day: 140 }
}

test "a late cut's last day for a season is a cut's, even if it would be an increase by then" {
  var calendar = game()
  calendar.book(sale(196, 202), today: 140)
  calendar.set_price("us", price(203, 3_000), today: 140)
  calendar.set_price("us", price(204, 2_500), today: 140)

  prospects = seasons.prospects(alone(calendar), only_summer, store_only, today: 140)
  expect planned_changes(calendar, prospects, today: 140)[1].next_season?.day == 196
  expect calendar.set_price("us", price(196, 2_500), today: 140) fails :invalidates(_, _)
  calendar.set_price("us", price(196, 1_500), today: 140)
}
