// These tests break each rule in `State.rules` on purpose. The routes never do, so nothing else
// would notice if a rule were weakened or removed.

import ./calendar { Refusal }
import ./days { Day }
import ./samples

const dollars = Region { currency: "USD", lookback_days: 30 }

fn launching(day: Day) -> Calendar { Calendar(day, Map.of_pairs([("us", 2_000)]), today: 90) }

fn put_game(edit state: State, developer: Str, id: Str, calendar: Calendar = launching(150)) {
  state.games.put(id, Private(developer, Game { title: "Moss", calendar }))
}

fn put_bundle(edit state: State, developer: Str, id: Str, games: BundledGames = ["ivy", "moss"]) {
  state.bundles.put(id, Private(developer, Bundle { title: "Plants", games }))
}

fn sample_state() -> State {
  var state = State {}
  state.regions.put("us", dollars)
  for id in ["ivy", "moss", "oak"] { put_game(edit state, "ann", id, samples.game()) }
  put_bundle(edit state, "ann", "plants")
  state
}

// Returns whether the rules let `user_id` make this edit to the sample state.
fn is_allowed(user_id: Str, make_edit: fn(edit State)) -> Bool {
  before = sample_state()
  role = if user_id == "staff" { staff_role } else { 0 }
  var after = copy before, tx = saved_state.fake_tx(user_id, Moment.epoch() + 24h * 150, role)
  make_edit(edit after)
  saved_state.run_rules(before, after, edit tx)
  tx.broken_rule is none
}

test "only staff change the policy" {
  user = each("staff", "ann")
  expect is_allowed(user, state => state.regions.put("ca", dollars)) == (user == "staff")
  expect is_allowed(user, state => state.waits = samples.waits) == (user == "staff")
  season = Season { name: "Summer", span: samples.sale(200, 210).span }
  expect is_allowed(user, state => state.seasons.put("summer", season)) == (user == "staff")
}

test "a region keeps its currency" {
  expect is_allowed("staff", state => state.regions.put("us", Region {
    ..dollars,
    lookback_days: 7,
  }))

  expect not is_allowed("staff", state => state.regions.put("us", Region {
    ..dollars,
    currency: "EUR",
  }))

  expect not is_allowed("staff", state => state.regions.remove("us"))
}

test "a developer changes only their own games" {
  expect is_allowed("bo", state => put_game(edit state, "bo", "fern"))
  expect not is_allowed("bo", state => put_game(edit state, "ann", "fern"))
  expect not is_allowed("bo", state => put_game(edit state, "bo", "moss"))
  expect not is_allowed("bo", state => state.games.remove("moss"))
}

test "a developer has at most 1,000 games" {
  expect is_allowed("bo", state => for i in 0..1_000 { put_game(edit state, "bo", "{i}") })
  expect not is_allowed("bo", state => for i in 0..1_001 { put_game(edit state, "bo", "{i}") })
}

test "a removed developer's rows are deleted, and nobody else's are" {
  var state = sample_state(), tx = saved_state.fake_tx("ann", Moment.epoch())
  put_game(edit state, "bo", "fern")
  put_bundle(edit state, "bo", "ferns")
  state.remove_member(edit tx, "ann")
  expect state.games.all().keys() == ["fern"] and state.bundles.all().keys() == ["ferns"]
}

test "a game has at most 1,000 sales" {
  count = each(1_000, 1_001)
  var calendar = samples.game()
  for i in 0..count {
    calendar.book(samples.sale(200 + i * 20, 200 + i * 20), today: 150)
  }

  expect is_allowed("ann", state => put_game(edit state, "ann", "moss", calendar))
    == (count == 1_000)
}

test "a game has at most 5,000 prices" {
  count = each(5_000, 5_001)
  var calendar = samples.game()
  for i in 2..count {
    calendar.set_price("r{i % 50}", samples.price(200 + i, 500), today: 150)
  }

  expect is_allowed("ann", state => put_game(edit state, "ann", "moss", calendar))
    == (count == 5_000)
}

// The rules run on day 150, and each edit pretends that it's day 90.
fn may_replan(change: fn(edit Calendar) fails Refusal) -> Bool {
  var edited = samples.game()
  change(edit edited)
  is_allowed("ann", state => put_game(edit state, "ann", "moss", edited))
}

test "what a game has already cost doesn't change" {
  day = each(150, 151)
  expect may_replan(game => game.set_price(each("us", "jp"), samples.price(day, 5), today: 90))
    == (day > 150)
  expect may_replan(game => game.book(samples.sale(day, 160), today: 90)) == (day > 150)
  expect not may_replan(game => game.move_launch(day, today: 90))
}

test "a new game has no past" {
  day = each(149, 150)
  expect is_allowed("ann", state => put_game(edit state, "ann", "fern", launching(day)))
    == (day == 150)
}

test "a developer changes only their own bundles, and edits none" {
  expect is_allowed("ann", state => put_bundle(edit state, "ann", "new"))
  expect not is_allowed("bo", state => put_bundle(edit state, "ann", "new"))
  expect not is_allowed("bo", state => state.bundles.remove("plants"))
  expect not is_allowed("ann", state => put_bundle(edit state, "ann", "plants", ["ivy", "oak"]))
}

test "a developer has at most 1,000 bundles" {
  expect is_allowed("bo", state => for i in 0..1_000 { put_bundle(edit state, "bo", "{i}") })
  expect not is_allowed("bo", state => for i in 0..1_001 { put_bundle(edit state, "bo", "{i}") })
}

test "a bundle's sale is in the calendar of every game in it, and no other" {
  var calendar = samples.game()
  calendar.book(Sale { ..samples.sale(200, 204), bundle: "plants" }, today: 150)
  ids = each<List<Text>>(["moss"], ["moss", "ivy"], ["moss", "ivy", "oak"])
  expect is_allowed("ann", state => for id in ids { put_game(edit state, "ann", id, calendar) })
    == (ids.size == 2)
}
