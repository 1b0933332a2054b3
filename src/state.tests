// These tests break each rule in `State.rules` on purpose. The routes never do, so nothing else
// would notice if a rule were weakened or removed.

import ./days { Day }
import ./refusals { Refusal }
import ./samples { sale, summer }

const dollars = Region { currency: "USD", lookback_days: 30 }

fn launching(day: Day) -> Calendar { Calendar(day, Map.of_pairs([("us", 2_000)]), today: 90) }

fn put_game(edit state: State, developer: Str, id: Str, calendar: Calendar = launching(150)) {
  state.games.put(id, Private(developer, Game { title: "Moss", calendar }))
}

fn put_bundle(edit state: State, developer: Str, id: Str, games: BundledGames = ["ivy", "moss"]) {
  state.bundles.put(id, Private(developer, Bundle { title: "Plants", games }))
}

fn sample_state() -> State {
  var state = State { waits: samples.waits }
  state.regions.put("us", dollars)
  for id in ["ivy", "moss", "oak"] { put_game(edit state, "ann", id, samples.game()) }
  put_bundle(edit state, "ann", "plants")
  state
}

fn state_with_summer(own: Waits) -> State {
  var state = sample_state()
  state.seasons.put("summer", Season { ..summer, waits: own })
  state
}

// Returns the first rule that `user_id` would break by making this edit on day 150.
fn broken_rule(before: State, user_id: Str, make_edit: fn(edit State)) -> Text? {
  role = if user_id == "staff" { staff_role } else { 0 }
  var after = copy before, tx = saved_state.fake_tx(user_id, Moment.epoch() + 24h * 150, role)
  make_edit(edit after)
  saved_state.run_rules(before, after, edit tx)
  tx.broken_rule.map(error => "{error.text()}")
}

fn is_allowed(user_id: Str, make_edit: fn(edit State)) -> Bool {
  broken_rule(sample_state(), user_id, make_edit) is none
}

test "only staff change the policy" {
  user = each("staff", "ann")
  expect is_allowed(user, state => state.regions.put("ca", dollars)) == (user == "staff")
  expect is_allowed(user, state => state.waits = samples.no_waits) == (user == "staff")
  expect is_allowed(user, state => state.longest_sale = 7) == (user == "staff")
  expect is_allowed(user, state => state.seasons.put("summer", summer)) == (user == "staff")
}

test "seasons with their own waits share no day" {
  (first, waits) = (each(210, 211), each<Waits?>(none, samples.no_waits))
  before = state_with_summer(samples.no_waits)
  autumn = Season { name: "Autumn", span: Span { first, last: 220 }, waits }
  expect (broken_rule(before, "staff", state => state.seasons.put("autumn", autumn)) is none)
    == (first == 211 or waits is none)
}

test "a region keeps its currency" {
  expect is_allowed("staff", state => state.regions.put("us", Region {
    ..dollars,
    lookback_days: 7,
  }))

  expect not is_allowed("staff", state => state.regions.put("us", Region {
    ..dollars,
    currency: "EUR",
  }))

  expect not is_allowed("staff", state => state.regions.remove("us"))
}

test "a developer changes only their own games" {
  expect is_allowed("bo", state => put_game(edit state, "bo", "fern"))
  expect not is_allowed("bo", state => put_game(edit state, "ann", "fern"))
  expect not is_allowed("bo", state => put_game(edit state, "bo", "moss"))
  expect broken_rule(sample_state(), "bo", state => state.games.remove("moss"))
    == "a developer changes only their own games"
}

test "a developer has at most 1,000 games" {
  expect is_allowed("bo", state => for i in 0..1_000 { put_game(edit state, "bo", "{i}") })
  expect not is_allowed("bo", state => for i in 0..1_001 { put_game(edit state, "bo", "{i}") })
}

test "a removed developer's rows are deleted, and nobody else's are" {
  var state = sample_state(), tx = saved_state.fake_tx("ann", Moment.epoch())
  put_game(edit state, "bo", "fern")
  put_bundle(edit state, "bo", "ferns")
  state.remove_member(edit tx, "ann")
  expect state.games.all().keys() == ["fern"] and state.bundles.all().keys() == ["ferns"]
}

test "a game has at most 1,000 sales" {
  count = each(1_000, 1_001)
  var calendar = samples.game()
  for i in 0..count { calendar.book(sale(200 + i * 20, 200 + i * 20), today: 150) }

  expect is_allowed("ann", state => put_game(edit state, "ann", "moss", calendar))
    == (count == 1_000)
}

test "a game has at most 5,000 prices" {
  count = each(5_000, 5_001)
  var calendar = samples.game()
  for i in 2..count {
    calendar.set_price("r{i % 50}", samples.price(200 + i, 500), today: 150)
  }

  expect is_allowed("ann", state => put_game(edit state, "ann", "moss", calendar))
    == (count == 5_000)
}

// The rules run on day 150, and each edit pretends that it's day 90.
fn may_replan(change: fn(edit Calendar) fails Refusal) -> Bool {
  var edited = samples.game()
  change(edit edited)
  is_allowed("ann", state => put_game(edit state, "ann", "moss", edited))
}

test "what a game has already cost doesn't change" {
  day = each(150, 151)
  expect may_replan(game => game.set_price(each("us", "jp"), samples.price(day, 5), today: 90))
    == (day > 150)
  expect may_replan(game => game.book(sale(day, 160), today: 90)) == (day > 150)
  expect not may_replan(game => game.move_launch(day, today: 90))
}

// Returns the rule that's broken by replacing one calendar with another.
fn replacing(was: Calendar, now: Calendar) -> Text? {
  var before = sample_state()
  put_game(edit before, "ann", "moss", was)
  broken_rule(before, "ann", state => put_game(edit state, "ann", "moss", now))
}

fn with_sales(sales: [Sale], launch: Day = 100) -> Calendar {
  var calendar = launching(launch)
  for one in sales { calendar.book(one, today: 90) }
  calendar
}

const sale_is_lost = "an accepted sale stands until it's withdrawn"
const too_long = "a new or extended sale is no longer than staff allow"

test "one sale may be withdrawn or extended, and no accepted sale may be altered otherwise" {
  (sooner, later) = (sale(200, 204), sale(300, 304))
  both = with_sales([sooner, later])
  expect replacing(both, with_sales([each(sooner, later)])) is none
  expect replacing(both, with_sales([sooner, sale(250, 250), later])) is none
  expect replacing(both, with_sales([sale(200, 205), later])) is none
  expect replacing(both, with_sales([])) == sale_is_lost
  expect replacing(both, with_sales([sale(200, 205)])) == sale_is_lost
  expect replacing(both, with_sales([sale(200, 205), sale(300, 305)])) == sale_is_lost

  altered = each(
    sale(201, 204),
    sale(200, 203),
    sale(199, 205),
    sale(200, each(204, 205), percent: 49),
    Sale { ..sale(200, each(204, 205)), waits: samples.no_waits },
    Sale { ..sale(200, each(204, 205)), bundle: "plants" },
  )
  expect replacing(both, with_sales([altered, later])) == sale_is_lost
}

test "a running sale may only be withdrawn at today, and one that's over not at all" {
  (last, is_withdrawn) = (each(149, 150, 151), each(true, false))
  ended = Sale { ..sale(140, last), is_withdrawn }
  expect (replacing(with_sales([sale(140, 160)]), with_sales([ended])) is none)
    == (last == 150 and is_withdrawn)
  expect replacing(with_sales([sale(140, each(145, 160))]), with_sales([])) is not none
}

test "a sale that has begun keeps its waits" {
  last = each(145, 150, 160)
  changed = Sale { ..sale(140, last), waits: samples.no_waits, is_withdrawn: each(true, false) }
  expect replacing(with_sales([sale(140, last)]), with_sales([changed])) == sale_is_lost
}

test "a withdrawn sale gains no day, and stays withdrawn" {
  withdrawn = Sale { ..sale(140, 150), is_withdrawn: true }
  later = each(sale(140, 150), sale(140, 151), Sale { ..sale(140, 151), is_withdrawn: true })
  expect replacing(with_sales([withdrawn]), with_sales([later])) == sale_is_lost
}

test "a sale may be extended through its last day, and no further than staff allow" {
  (last, to, broken) = each<(Day, Day, Text?)>(
    (150, 169, none),
    (149, 150, "what a game has already cost doesn't change"),
    (150, 170, too_long),
  )
  expect replacing(with_sales([sale(140, last)]), with_sales([sale(140, to)])) == broken
}

test "a sale isn't dropped to make way for a price or a launch" {
  booked = with_sales([sale(200, 204)], launch: 160)
  var dearer = launching(160)
  dearer.set_price("us", samples.price(199, 2_500), today: 150)
  expect replacing(booked, each(dearer, launching(199))) == sale_is_lost
}

const wrong_waits = "a new or extended sale has the waits that staff have set"

test "a new sale has the store's waits, and an earlier one keeps its own" {
  lenient = Sale { ..sale(200, 204), waits: samples.no_waits }
  expect replacing(with_sales([]), with_sales([lenient])) == wrong_waits
  expect replacing(with_sales([lenient]), with_sales([lenient, sale(300, 304)])) is none

  is_lenient = each(true, false)
  new = with_sales([if is_lenient { lenient } else { sale(200, 204) }], launch: 150)
  expect is_allowed("ann", state => put_game(edit state, "ann", "fern", new)) == not is_lenient
}

test "a new sale has a season's waits exactly when it lies within that season" {
  (first, last, right) = each(
    (200, 210, samples.no_waits),
    (204, 210, Waits { after_launch: 4, after_increase: 4, after_discount: 4 }),
    (199, 210, samples.waits),
    (200, 211, samples.waits),
  )
  before = state_with_summer(samples.no_waits)
  waits = each(right, samples.no_waits, samples.waits)
  booked = with_sales([Sale { ..sale(first, last), waits }], launch: 150)
  expect broken_rule(before, "ann", state => put_game(edit state, "ann", "fern", booked))
    == if waits == right { none } else { wrong_waits }
}

test "a new sale's waits aren't recorded as good beyond the season that shortened them" {
  (waits, good_through) = (each(samples.no_waits, samples.waits), each(210, 211))
  before = state_with_summer(waits)
  booked = with_sales([Sale { ..sale(200, 204), waits, good_through }], launch: 150)
  expect broken_rule(before, "ann", state => put_game(edit state, "ann", "fern", booked))
    == if waits == samples.no_waits and good_through == 211 { wrong_waits } else { none }
}

// The season that gave these waits has gone. The sale is running, or still to come.
test "an extended sale has the store's waits once it's past what its own were good for" {
  first = each(145, 151)
  lenient = Sale { ..sale(first, 155), waits: samples.no_waits, good_through: 160 }
  (within, beyond) = (sale(first, 160).span, sale(first, 161).span)
  held = Sale { ..lenient, span: beyond, waits: samples.waits }
  (longer, is_right) = each(
    (Sale { ..lenient, span: within }, true),
    (Sale { ..lenient, span: within, good_through: 161 }, false),
    (Sale { ..lenient, span: beyond }, false),
    (Sale { ..held, waits: Waits { ..samples.waits, after_increase: 19 } }, false),
    (held, true),
  )
  expect replacing(with_sales([lenient]), with_sales([longer]))
    == if is_right { none } else { wrong_waits }
}

test "a new sale is no longer than staff allow, unless it's within one season" {
  (first, last, is_too_long) =
    each((400, 429, false), (400, 430, true), (200, 240, false), (199, 240, true), (200, 241, true))
  var before = sample_state()
  before.seasons.put("festival", Season { name: "Festival", span: Span { first: 200, last: 240 } })
  before.seasons.put("autumn", Season { name: "Autumn", span: Span { first: 241, last: 260 } })
  put_game(edit before, "ann", "moss")
  (id, booked) = (each("moss", "new"), with_sales([sale(first, last)], launch: 150))
  expect broken_rule(before, "ann", state => put_game(edit state, "ann", id, booked))
    == if is_too_long { too_long } else { none }
}

test "an accepted sale that's now too long can stay, or be cut short" {
  long = sale(200, 300)
  expect replacing(with_sales([long]), with_sales([long, sale(400, 404)])) is none
  var begun = Calendar(95, Map.of_pairs([("us", 2_000)]), today: 90)
  begun.book(Sale { ..sale(100, 300), waits: samples.no_waits }, today: 90)
  var ended = copy begun
  ended.withdraw(100, none, today: 150)
  expect replacing(begun, ended) is none
}

test "no request deletes a game or a bundle" {
  expect not is_allowed("ann", state => state.games.remove("oak"))
  expect not is_allowed("ann", state => state.bundles.remove("plants"))
}

test "a new game has no past" {
  day = each(149, 150)
  expect is_allowed("ann", state => put_game(edit state, "ann", "fern", launching(day)))
    == (day == 150)
}

test "a developer changes only their own bundles, and edits none" {
  expect is_allowed("ann", state => put_bundle(edit state, "ann", "new"))
  expect not is_allowed("bo", state => put_bundle(edit state, "ann", "new"))
  expect broken_rule(sample_state(), "bo", state => state.bundles.remove("plants"))
    == "a developer changes only their own bundles"
  expect not is_allowed("ann", state => put_bundle(edit state, "ann", "plants", ["ivy", "oak"]))
}

test "a developer has at most 1,000 bundles" {
  expect is_allowed("bo", state => for i in 0..1_000 { put_bundle(edit state, "bo", "{i}") })
  expect not is_allowed("bo", state => for i in 0..1_001 { put_bundle(edit state, "bo", "{i}") })
}

test "a bundle's sale is in the calendar of every game in it, and no other" {
  var calendar = samples.game()
  calendar.book(Sale { ..sale(200, 204), bundle: "plants" }, today: 150)
  ids = each<List<Text>>(["moss"], ["moss", "ivy"], ["moss", "ivy", "oak"])
  expect is_allowed("ann", state => for id in ids { put_game(edit state, "ann", id, calendar) })
    == (ids.size == 2)
}
