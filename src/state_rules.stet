// The rules that every change to the stored data has to pass. All of them are checked on every
// write, and one that has a `proved require` is also proved for every route. Those lines have to
// stay in `rules` itself, so each rule's test is a function below it.
part of state

pub State is saved_state.Stored {
  keeps_members = true

  fn rules(before: State, after: State, edit tx: Tx) {
    // A new table won't compile until it's listed here. Give it a rule below.
    State { waits: _, longest_sale: _, regions: _, seasons: _, games: _, bundles: _ } = after

    // The store's policy.
    is_by_staff = tx.role >= staff_role or has_same_policy(before, after)
    kept_policy = tx.keeps_rule("only staff change the policy", is_by_staff)
    proved require kept_policy
    tx.guard_rule("seasons with their own waits share no day", seasons_are_apart(before, after))
    kept_currency = tx.keeps_rule("a region keeps its currency", keeps_currencies(before, after))
    proved require kept_currency

    // Who may change a row.
    only_own_games = changes_only_own_games(before, after, tx.user_id)
    kept_own_games = tx.keeps_rule("a developer changes only their own games", only_own_games)
    proved require kept_own_games
    only_own_bundles = changes_only_own_bundles(before, after, tx.user_id)
    kept_own_bundles = tx.keeps_rule("a developer changes only their own bundles", only_own_bundles)
    proved require kept_own_bundles
    kept_bundles = tx.keeps_rule("a bundle isn't edited", edits_no_bundle(before, after))
    proved require kept_bundles

    // How a calendar may change. The rules above refuse any change to a row that this can't open.
    (reader, today) = (private_rows.read_as(tx.user_id), day_at(tx.now))
    is_past_fixed = past_is_fixed(before, after, reader, today)
    kept_past = tx.keeps_rule("what a game has already cost doesn't change", is_past_fixed)
    proved require kept_past
    do_sales_stand = sales_stand(before, after, reader, today)
    kept_sales = tx.keeps_rule("an accepted sale stands until it's withdrawn", do_sales_stand)
    proved require kept_sales
    has_waits = sales_have_right_waits(before, after, reader, today)
    kept_waits =
      tx.keeps_rule("a new or extended sale has the waits that staff have set", has_waits)
    proved require kept_waits
    is_short = sales_are_short_enough(before, after, reader, today)
    kept_limit = tx.keeps_rule("a new or extended sale is no longer than staff allow", is_short)
    proved require kept_limit

    // Deleting a row would be a way round the rules on calendars. The library deletes a removed
    // member's rows in a change that has no caller, which a proof can't know.
    keeps_rows = deletes_nothing(before, after) or tx.caller_id == ""
    tx.guard_rule("no request deletes a game or a bundle", keeps_rows)

    // The guard looks only at what changed. The proof is of the same rule, for all of the data.
    are_shared = bundle_sales_are_shared(before, after, reader)
    tx.guard_rule("a bundle's sale is in the calendar of every game in it", are_shared)
    if not tx.skips_proof {
      proved require if before.has_whole_bundles() { after.has_whole_bundles() }
    }

    guard_quotas(before, after, reader, edit tx)
  }
}

inline fn has_same_policy(before: State, after: State) -> Bool {
  after.waits == before.waits
    and after.longest_sale == before.longest_sale
    and after.regions.all_changes(before.regions, (_, _, _) => false)
    and after.seasons.all_changes(before.seasons, (_, _, _) => false)
}

// A sale within two seasons that have their own waits would have two sets of them.
fn seasons_are_apart(before: State, after: State) -> Bool {
  after.seasons.all_changes(before.seasons, (id, _, now) => {
    season = now else return true
    season.waits is none or not after.has_other_waits(id, season.span)
  })
}

// Stored prices are bare numbers, whose meaning comes from their region.
inline fn keeps_currencies(before: State, after: State) -> Bool {
  after.regions.all_changes(before.regions, (_, was, now) => {
    was is none or was?.currency == now?.currency
  })
}

inline fn changes_only_own_games(before: State, after: State, developer: Str) -> Bool {
  after.games.all_old_rows(before.games, row => row.owner == developer)
    and after.games.all_new_values(before.games, row => row.owner, id => id == developer)
}

inline fn changes_only_own_bundles(before: State, after: State, developer: Str) -> Bool {
  after.bundles.all_old_rows(before.bundles, row => row.owner == developer)
    and after.bundles.all_new_values(before.bundles, row => row.owner, id => id == developer)
}

inline fn edits_no_bundle(before: State, after: State) -> Bool {
  after.bundles.all_changes(before.bundles, (_, was, now) => was is none or now is none)
}

// Whether `rule` is true of each game that was added or edited, given its id and its calendar as it
// was and as it is now. A new game has no earlier one.
inline fn all_changed_calendars(
  before: State,
  after: State,
  reader: Reader,
  rule: fn(Text, read Calendar?, Calendar) -> Bool,
) -> Bool {
  after.games.all_changes(before.games, (id, old_row, new_row) => {
    now = new_row?.read(reader) else return true
    rule(id, old_row?.read(reader)?.calendar, now.calendar)
  })
}

inline fn past_is_fixed(before: State, after: State, reader: Reader, today: Day) -> Bool {
  all_changed_calendars(before, after, reader, (_, was, now) => {
    keeps_history(was else return has_no_history(now, today), now, today)
  })
}

inline fn sales_stand(before: State, after: State, reader: Reader, today: Day) -> Bool {
  all_changed_calendars(before, after, reader, (_, was, now) => {
    keeps_sales(was else return true, now, today)
  })
}

inline fn sales_have_right_waits(before: State, after: State, reader: Reader, today: Day) -> Bool {
  policy = before.wait_policy()
  all_changed_calendars(before, after, reader, (_, was, now) => {
    follows_wait_policy(policy, was, now, today)
  })
}

inline fn sales_are_short_enough(before: State, after: State, reader: Reader, today: Day) -> Bool {
  limit = before.length_limit()
  all_changed_calendars(before, after, reader, (_, was, now) => {
    follows_length_limit(limit, was, now, today)
  })
}

fn deletes_nothing(before: State, after: State) -> Bool {
  after.games.all_changes(before.games, (_, _, now) => now is not none)
    and after.bundles.all_changes(before.bundles, (_, _, now) => now is not none)
}

fn bundle_sales_are_shared(before: State, after: State, reader: Reader) -> Bool {
  // The changed games are gathered by bundle, so that each bundle is checked only once.
  var replanned = Map<Text, List<Text>>()
  _ = all_changed_calendars(before, after, reader, (id, was, now) => {
    for bundle in replanned_bundles(was?.sales else [], now.sales) {
      replanned.get_or_insert(bundle, []).push(id)
    }

    true
  })

  replanned.all((bundle, ids) => after.shares_sales(bundle, ids, reader))
}

// The bundles whose sales aren't the same in the two lists.
fn replanned_bundles(before: [Sale], after: [Sale]) -> List<Text> {
  (was, now) = (before.group_by(sale => sale.bundle), after.group_by(sale => sale.bundle))
  ids = Set.of(was.keys() + now.keys())
  ids.filter(id => was.get(id) != now.get(id)).filter_map(id => id)
}

// Whether these games are all in the bundle, and every game in it has the same sales of it.
fn State.shares_sales(self, bundle_id: Str, game_ids: [Text], reader: Reader) -> Bool {
  stored = @bundles.get(bundle_id) else return false
  bundle = stored.read(reader) else return false
  sales = @sales_of(bundle_id, bundle.games[0], reader) else return false
  game_ids.all(id => bundle.games.has(id))
    and bundle.games.all(id => @sales_of(bundle_id, id, reader) == sales)
}

fn State.sales_of(self, bundle_id: Str, game_id: Str, reader: Reader) -> List<Sale>? {
  try @games.read(
    game_id,
    row => row.read(reader)?.calendar.sales.filter(sale => sale.bundle == bundle_id),
  )
}

// An honest request can break these, so each has a message for the client.
inline fn guard_quotas(before: State, after: State, reader: Reader, edit tx: Tx) {
  tx.guard_rule(
    "a developer has at most 1,000 games",
    after.games.count_by(it => it.developer, tx.user_id) <= 1_000,
    message: "a developer can have at most 1,000 games",
  )

  tx.guard_rule(
    "a developer has at most 1,000 bundles",
    after.bundles.count_by(it => it.developer, tx.user_id) <= 1_000,
    message: "a developer can have at most 1,000 bundles",
  )

  tx.guard_rule(
    "a game has at most 5,000 prices and 1,000 sales",
    all_changed_calendars(before, after, reader, (_, _, now) => fits_quota(now)),
    message: "a game can have at most 5,000 prices and 1,000 sales",
  )
}

fn fits_quota(calendar: Calendar) -> Bool {
  calendar.sales.size <= 1_000
    and calendar.prices.map((_, list) => list.changes.size).sum() <= 5_000
}
