// These tests break each rule in `State.rules` on purpose. The routes never do, so nothing else
// would notice if a rule were weakened or removed.

const dollars = Region { currency: "USD", lookback_days: 30 }

fn sample_state() -> State {
  var state = State {}
  state.regions.put("us", dollars)
  state
}

// Returns whether the rules let `user_id` make this edit to the sample state.
fn is_allowed(user_id: Str, make_edit: fn(edit State)) -> Bool {
  before = sample_state()
  role = if user_id == "staff" { staff_role } else { 0 }
  var after = copy before, tx = saved_state.fake_tx(user_id, Moment.epoch(), role)
  make_edit(edit after)
  saved_state.run_rules(before, after, edit tx)
  tx.broken_rule is none
}

test "only staff change the policy" {
  user = each("staff", "ann")
  expect is_allowed(user, state => state.regions.put("ca", dollars)) == (user == "staff")
}

test "a region keeps its currency" {
  expect is_allowed("staff", state => state.regions.put("us", Region {
    ..dollars,
    lookback_days: 7,
  }))

  expect not is_allowed("staff", state => state.regions.put("us", Region {
    ..dollars,
    currency: "EUR",
  }))

  expect not is_allowed("staff", state => state.regions.remove("us"))
}
