// The rules that every change to the stored data has to pass. One that has a `proved require` is
// proved for every route, and all of them are checked on every write.
part of state

pub State is saved_state.Stored {
  keeps_members = true

  fn rules(before: State, after: State, edit tx: Tx) {
    // A new table won't compile until it's listed here. Give it a rule below.
    State { waits: _, longest_sale: _, regions: _, seasons: _, games: _, bundles: _ } = after

    policy_rules(before, after, edit tx)
    ownership_rules(before, after, edit tx)

    // The rules on ownership refuse any change to a row that this can't open.
    reader = private_rows.read_as(tx.user_id)
    calendar_rules(before, after, reader, edit tx)
    bundle_sale_rules(before, after, reader, edit tx)
    quota_rules(before, after, reader, edit tx)
  }
}

inline fn policy_rules(before: State, after: State, edit tx: Tx) {
  is_unchanged = after.waits == before.waits
    and after.longest_sale == before.longest_sale
    and after.regions.all_changes(before.regions, (_, _, _) => false)
    and after.seasons.all_changes(before.seasons, (_, _, _) => false)
  kept_policy = tx.keeps_rule("only staff change the policy", tx.role >= staff_role or is_unchanged)
  proved require kept_policy

  // A sale within two such seasons would have two sets of waits.
  are_apart = after.seasons.all_changes(before.seasons, (id, _, now) => {
    season = now else return true
    season.waits is none or not after.has_other_waits(id, season.span)
  })

  tx.guard_rule("seasons with their own waits share no day", are_apart)

  // Stored prices are bare numbers, whose meaning comes from their region.
  keeps_currency = after.regions.all_changes(before.regions, (_, was, now) => {
    was is none or was?.currency == now?.currency
  })

  kept_currency = tx.keeps_rule("a region keeps its currency", keeps_currency)
  proved require kept_currency
}

inline fn ownership_rules(before: State, after: State, edit tx: Tx) {
  only_own_games = after.games.all_old_rows(before.games, row => row.owner == tx.user_id)
    and after.games.all_new_values(before.games, row => row.owner, id => id == tx.user_id)
  kept_own_games = tx.keeps_rule("a developer changes only their own games", only_own_games)
  proved require kept_own_games

  only_own_bundles = after.bundles.all_old_rows(before.bundles, row => row.owner == tx.user_id)
    and after.bundles.all_new_values(before.bundles, row => row.owner, id => id == tx.user_id)
  kept_own_bundles = tx.keeps_rule("a developer changes only their own bundles", only_own_bundles)
  proved require kept_own_bundles

  bundles_are_fixed =
    after.bundles.all_changes(before.bundles, (_, was, now) => was is none or now is none)
  kept_bundles = tx.keeps_rule("a bundle isn't edited", bundles_are_fixed)
  proved require kept_bundles
}

// Whether `rule` is true of each game that was added or edited, given its id and its calendar as it
// was and as it is now. A new game has no earlier one.
inline fn all_changed_calendars(
  before: State,
  after: State,
  reader: Reader,
  rule: fn(Text, read Calendar?, Calendar) -> Bool,
) -> Bool {
  after.games.all_changes(before.games, (id, old_row, new_row) => {
    now = new_row?.read(reader) else return true
    rule(id, old_row?.read(reader)?.calendar, now.calendar)
  })
}

inline fn calendar_rules(before: State, after: State, reader: Reader, edit tx: Tx) {
  today = day_at(tx.now)
  past_is_fixed = all_changed_calendars(before, after, reader, (_, was, now) => {
    keeps_history(was else return has_no_history(now, today), now, today)
  })

  kept_past = tx.keeps_rule("what a game has already cost doesn't change", past_is_fixed)
  proved require kept_past

  sales_stand = all_changed_calendars(before, after, reader, (_, was, now) => {
    keeps_sales(was else return true, now, today)
  })

  kept_sales = tx.keeps_rule("an accepted sale stands until it's withdrawn", sales_stand)
  proved require kept_sales

  policy = before.wait_policy()
  has_right_waits = all_changed_calendars(before, after, reader, (_, was, now) => {
    follows_wait_policy(policy, was, now, today)
  })

  kept_waits =
    tx.keeps_rule("a new or extended sale has the waits that staff have set", has_right_waits)
  proved require kept_waits

  limit = before.length_limit()
  is_within_limit = all_changed_calendars(before, after, reader, (_, was, now) => {
    follows_length_limit(limit, was, now, today)
  })

  kept_limit =
    tx.keeps_rule("a new or extended sale is no longer than staff allow", is_within_limit)
  proved require kept_limit

  // Deleting a row would be a way round the rules on calendars. The library deletes a removed
  // member's rows in a change that has no caller, which a proof can't know.
  deletes_nothing = after.games.all_changes(before.games, (_, _, now) => now is not none)
    and after.bundles.all_changes(before.bundles, (_, _, now) => now is not none)
  tx.guard_rule("no request deletes a game or a bundle", deletes_nothing or tx.caller_id == "")
}

inline fn bundle_sale_rules(before: State, after: State, reader: Reader, edit tx: Tx) {
  // The changed games are gathered by bundle, so that each bundle is checked only once.
  var replanned = Map<Text, List<Text>>()
  _ = all_changed_calendars(before, after, reader, (id, was, now) => {
    for bundle in replanned_bundles(was?.sales else [], now.sales) {
      replanned.get_or_insert(bundle, []).push(id)
    }

    true
  })

  are_shared = replanned.all((bundle, ids) => after.shares_sales(bundle, ids, reader))
  tx.guard_rule("a bundle's sale is in the calendar of every game in it", are_shared)

  // That guard looks only at what changed. This is the same rule for all of the data, proved.
  if not tx.skips_proof {
    proved require if before.has_whole_bundles() { after.has_whole_bundles() }
  }
}

// The bundles whose sales aren't the same in the two lists.
fn replanned_bundles(before: [Sale], after: [Sale]) -> List<Text> {
  (was, now) = (before.group_by(sale => sale.bundle), after.group_by(sale => sale.bundle))
  ids = Set.of(was.keys() + now.keys())
  ids.filter(id => was.get(id) != now.get(id)).filter_map(id => id)
}

// Whether these games are all in the bundle, and every game in it has the same sales of it.
fn State.shares_sales(self, bundle_id: Str, game_ids: [Text], reader: Reader) -> Bool {
  stored = @bundles.get(bundle_id) else return false
  bundle = stored.read(reader) else return false
  sales = @sales_of(bundle_id, bundle.games[0], reader) else return false
  game_ids.all(id => bundle.games.has(id))
    and bundle.games.all(id => @sales_of(bundle_id, id, reader) == sales)
}

fn State.sales_of(self, bundle_id: Str, game_id: Str, reader: Reader) -> List<Sale>? {
  try @games.read(
    game_id,
    row => row.read(reader)?.calendar.sales.filter(sale => sale.bundle == bundle_id),
  )
}

inline fn quota_rules(before: State, after: State, reader: Reader, edit tx: Tx) {
  tx.guard_rule(
    "a developer has at most 1,000 games",
    after.games.count_by(it => it.developer, tx.user_id) <= 1_000,
    message: "a developer can have at most 1,000 games",
  )

  tx.guard_rule(
    "a developer has at most 1,000 bundles",
    after.bundles.count_by(it => it.developer, tx.user_id) <= 1_000,
    message: "a developer can have at most 1,000 bundles",
  )

  tx.guard_rule(
    "a game has at most 5,000 prices and 1,000 sales",
    all_changed_calendars(before, after, reader, (_, _, now) => fits_quota(now)),
    message: "a game can have at most 5,000 prices and 1,000 sales",
  )
}

fn fits_quota(calendar: Calendar) -> Bool {
  calendar.sales.size <= 1_000
    and calendar.prices.map((_, list) => list.changes.size).sum() <= 5_000
}
