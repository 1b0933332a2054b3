// The stored data, and the rules that every change to it has to pass.
part proofs/state

import server/private_rows { Private, Reader }
import server/saved_state { Tx }
import server/store
import ./calendar { Calendar }
import ./days { Day, Span, day_at }
import ./history {
  books_under, books_within, has_no_history, is_extension, keeps_history, keeps_sales,
}
import ./policy {
  LengthLimit, Region, SaleDays, Season, SeasonWaits, WaitPolicy, Waits, are_enough, are_shortened,
  first_waits,
}
import ./product { Item, Product, Title }
import ./sales { Sale }

pub const staff_role = 1

pub data Game { title: Title, calendar: Calendar }

pub type BundledGames = List<Text> where 2 <= it.size <= 50, "must have 2 to 50 games"

// The ids of one developer's games, in sorted order.
pub data Bundle { title: Title, games: BundledGames }

pub data ByDeveloper { developer: store.Index<Text> }

pub ByDeveloper is store.Indexes<Text, Private<Game>> {
  fn add_keys(edit self, _id: Text, row: Private<Game>) { @developer.add(row.owner) }
}

pub ByDeveloper is store.Indexes<Text, Private<Bundle>> {
  fn add_keys(edit self, _id: Text, row: Private<Bundle>) { @developer.add(row.owner) }
}

// A developer's plans are secret, so only access.stet can look inside their rows.
pub type State {
  pub waits: Waits = first_waits,
  pub longest_sale: SaleDays = 30,
  pub regions: store.Table<Text, Region> = store.Table(),
  pub seasons: store.Table<Text, Season> = store.Table(),
  pub games: store.Table<Text, Private<Game>, store.InMemory, ByDeveloper> = store.Table(),
  pub bundles: store.Table<Text, Private<Bundle>, store.InMemory, ByDeveloper> = store.Table(),
}

pub State is store.Tables

pub const database = saved_state.Database<State>.new()

// The seasons that end on `day` or later, with their ids, in the order that they begin.
pub fn State.seasons_from(self, day: Int) -> List<(Text, Season)> {
  current = @seasons.all().to_list().filter(((_, season)) => season.span.last >= day)
  current.sorted_by(((_, season)) => season.span.first)
}

// Whether a season other than `id` has its own waits on one of these days, even if it's over.
pub fn State.has_other_waits(self, id: Str, span: Span) -> Bool {
  @seasons.all().to_list().any(((other_id, other)) => {
    other_id != id and other.waits is not none and other.span.overlaps(span)
  })
}

pub fn State.wait_policy(self) -> WaitPolicy {
  claim every sale: Sale {
    (sale.waits == result.waits_for(sale.span)) == @sets_waits_of(sale)
  }

  claim every sale: Sale {
    sale.waits.are_at_least(result.waits_for(sale.span)) == @is_satisfied_by(sale)
  }

  claim every sale: Sale {
    (sale.good_through <= result.waits_good_through(sale.span)) == @vouches_for(sale)
  }

  seasons = @seasons.all()
    .values()
    .filter_map(season => SeasonWaits { span: season.span, waits: try season.waits })
  WaitPolicy { store: @waits, seasons: seasons.sorted_by(season => season.span.first) }
}

pub fn State.length_limit(self) -> LengthLimit {
  claim result.days == @longest_sale
  claim every span: Span { result.allows(span) == @allows_length(span) }

  LengthLimit { days: @longest_sale, seasons: @seasons.all().values().map(season => season.span) }
}

// Deletes a removed member's rows. The library calls it as that member.
pub fn State.remove_member(edit self, edit tx: Tx, _member_id: Str) {
  claim every id: Text { @games.row(id)?.owner != tx.user_id }
  claim every id: Text { @bundles.row(id)?.owner != tx.user_id }
  claim if (old self).has_whole_bundles() { @has_whole_bundles() }

  // A new table won't compile until it's listed here.
  State { waits: _, longest_sale: _, regions: _, seasons: _, games: _, bundles: _ } = self
  for id in @games.all_with_key(it => it.developer, tx.user_id).keys() { @games.remove(id) }
  for id in @bundles.all_with_key(it => it.developer, tx.user_id).keys() { @bundles.remove(id) }
  prove every id: Text {
    (old @games).row(id)?.owner == tx.user_id or identical(@games.row(id), (old @games).row(id))
  }

  prove every id: Text {
    (old @bundles).row(id)?.owner == tx.user_id
      or identical(@bundles.row(id), (old @bundles).row(id))
  }
}

fn fits_quota(calendar: Calendar) -> Bool {
  calendar.sales.size <= 1_000
    and calendar.prices.map((_, list) => list.changes.size).sum() <= 5_000
}

// The bundles whose sales aren't the same in the two lists.
fn replanned_bundles(before: [Sale], after: [Sale]) -> List<Text> {
  (was, now) = (before.group_by(sale => sale.bundle), after.group_by(sale => sale.bundle))
  ids = Set.of(was.keys() + now.keys())
  ids.filter(id => was.get(id) != now.get(id)).filter_map(id => id)
}

// Whether these games are all in the bundle, and every game in it has the same sales of it.
fn State.shares_sales(self, bundle_id: Str, game_ids: [Text], reader: Reader) -> Bool {
  stored = @bundles.get(bundle_id) else return false
  bundle = stored.read(reader) else return false
  sales = @sales_of(bundle_id, bundle.games[0], reader) else return false
  game_ids.all(id => bundle.games.has(id))
    and bundle.games.all(id => @sales_of(bundle_id, id, reader) == sales)
}

fn State.sales_of(self, bundle_id: Str, game_id: Str, reader: Reader) -> List<Sale>? {
  try @games.read(
    game_id,
    row => row.read(reader)?.calendar.sales.filter(sale => sale.bundle == bundle_id),
  )
}

pub State is saved_state.Stored {
  keeps_members = true

  fn rules(before: State, after: State, edit tx: Tx) {
    // A new table won't compile until it's listed here. Give it a rule, or write `name: _`.
    State { waits, longest_sale, regions, seasons, games, bundles } = after

    is_policy_unchanged = waits == before.waits
      and longest_sale == before.longest_sale
      and regions.all_changes(before.regions, (_, _, _) => false)
      and seasons.all_changes(before.seasons, (_, _, _) => false)
    kept_policy =
      tx.keeps_rule("only staff change the policy", tx.role >= staff_role or is_policy_unchanged)
    proved require kept_policy

    // A sale within two such seasons would have two sets of waits.
    are_apart = seasons.all_changes(before.seasons, (id, _, now) => {
      season = now else return true
      season.waits is none or not after.has_other_waits(id, season.span)
    })

    tx.guard_rule("seasons with their own waits share no day", are_apart)

    // Stored prices are bare numbers, whose meaning comes from their region.
    keeps_currency = regions.all_changes(before.regions, (_, was, now) => {
      was is none or was?.currency == now?.currency
    })

    kept_currency = tx.keeps_rule("a region keeps its currency", keeps_currency)
    proved require kept_currency

    only_own_games = games.all_old_rows(before.games, row => row.owner == tx.user_id)
      and games.all_new_values(before.games, row => row.owner, id => id == tx.user_id)
    kept_own_games = tx.keeps_rule("a developer changes only their own games", only_own_games)
    proved require kept_own_games

    only_own_bundles = bundles.all_old_rows(before.bundles, row => row.owner == tx.user_id)
      and bundles.all_new_values(before.bundles, row => row.owner, id => id == tx.user_id)
    kept_own_bundles = tx.keeps_rule("a developer changes only their own bundles", only_own_bundles)
    proved require kept_own_bundles

    bundles_are_fixed =
      bundles.all_changes(before.bundles, (_, was, now) => was is none or now is none)
    kept_bundles = tx.keeps_rule("a bundle isn't edited", bundles_are_fixed)
    proved require kept_bundles

    // The rules above refuse any change to a row that this can't open.
    reader = private_rows.read_as(tx.user_id)
    past_is_fixed = games.all_changes(before.games, (_, old_row, new_row) => {
      now = new_row?.read(reader) else return true
      was = old_row?.read(reader) else return has_no_history(now.calendar, day_at(tx.now))
      keeps_history(was.calendar, now.calendar, day_at(tx.now))
    })

    kept_past = tx.keeps_rule("what a game has already cost doesn't change", past_is_fixed)
    proved require kept_past

    sales_stand = games.all_changes(before.games, (_, old_row, new_row) => {
      was = old_row?.read(reader) else return true
      now = new_row?.read(reader) else return true
      keeps_sales(was.calendar, now.calendar, day_at(tx.now))
    })

    kept_sales = tx.keeps_rule("an accepted sale stands until it's withdrawn", sales_stand)
    proved require kept_sales

    policy = before.wait_policy()
    has_right_waits = games.all_changes(before.games, (_, old_row, new_row) => {
      now = new_row?.read(reader) else return true
      books_under(policy, old_row?.read(reader)?.calendar, now.calendar, day_at(tx.now))
    })

    kept_waits = tx.keeps_rule("a new sale has the waits that staff have set", has_right_waits)
    proved require kept_waits

    limit = before.length_limit()
    is_within_limit = games.all_changes(before.games, (_, old_row, new_row) => {
      now = new_row?.read(reader) else return true
      books_within(limit, old_row?.read(reader)?.calendar, now.calendar, day_at(tx.now))
    })

    kept_limit = tx.keeps_rule("a new sale is no longer than staff allow", is_within_limit)
    proved require kept_limit

    // Deleting a row would be a way round those four. The library deletes a removed member's rows
    // in a change that has no caller, which a proof can't know.
    deletes_nothing = games.all_changes(before.games, (_, _, now) => now is not none)
      and bundles.all_changes(before.bundles, (_, _, now) => now is not none)
    tx.guard_rule("no request deletes a game or a bundle", deletes_nothing or tx.caller_id == "")

    // The changed games are gathered by bundle, so that each bundle is checked only once.
    var replanned = Map<Text, List<Text>>()
    _ = games.all_changes(before.games, (id, old_row, new_row) => {
      now = new_row?.read(reader) else return true
      old_sales = old_row?.read(reader)?.calendar.sales else []
      for bundle in replanned_bundles(old_sales, now.calendar.sales) {
        replanned.get_or_insert(bundle, []).push(id)
      }

      true
    })

    bundle_sales_are_shared =
      replanned.all((bundle, ids) => after.shares_sales(bundle, ids, reader))
    tx.guard_rule("a bundle's sale is in the calendar of every game in it", bundle_sales_are_shared)

    // That guard looks only at what changed. This is the same rule for all of the data, proved.
    if not tx.skips_proof {
      proved require if before.has_whole_bundles() { after.has_whole_bundles() }
    }

    tx.guard_rule(
      "a developer has at most 1,000 games",
      games.count_by(it => it.developer, tx.user_id) <= 1_000,
      message: "a developer can have at most 1,000 games",
    )

    tx.guard_rule(
      "a developer has at most 1,000 bundles",
      bundles.count_by(it => it.developer, tx.user_id) <= 1_000,
      message: "a developer can have at most 1,000 bundles",
    )

    calendars_fit = games.all_changes(before.games, (_, _, row) => {
      if row?.read(reader) is some(game) { fits_quota(game.calendar) } else { true }
    })

    tx.guard_rule(
      "a game has at most 5,000 prices and 1,000 sales",
      calendars_fit,
      message: "a game can have at most 5,000 prices and 1,000 sales",
    )
  }
}
