// The stored data. state_rules.stet has the rules that every change to it has to pass.
part state_rules, proofs/state

import server/private_rows { Private, Reader }
import server/saved_state { Tx }
import server/store
import ./calendar { Calendar }
import ./days { Day, Span, day_at }
import ./history { has_no_history, is_extension, keeps_history, keeps_sales }
import ./policy {
  LengthLimit, Region, SaleDays, Season, SeasonWaits, WaitPolicy, Waits, are_enough, are_shortened,
  first_waits,
}
import ./product { Item, Product, Title }
import ./sale_terms { follows_length_limit, follows_wait_policy }
import ./sales { Sale }

pub const staff_role = 1

pub data Game { title: Title, calendar: Calendar }

pub type BundledGames = List<Text> where 2 <= it.size <= 50, "must have 2 to 50 games"

// The ids of one developer's games, in sorted order.
pub data Bundle { title: Title, games: BundledGames }

pub data ByDeveloper { developer: store.Index<Text> }

pub ByDeveloper is store.Indexes<Text, Private<Game>> {
  fn add_keys(edit self, _id: Text, row: Private<Game>) { @developer.add(row.owner) }
}

pub ByDeveloper is store.Indexes<Text, Private<Bundle>> {
  fn add_keys(edit self, _id: Text, row: Private<Bundle>) { @developer.add(row.owner) }
}

// A developer's plans are secret, so only access.stet can look inside their rows.
pub type State {
  pub waits: Waits = first_waits,
  pub longest_sale: SaleDays = 30,
  pub regions: store.Table<Text, Region> = store.Table(),
  pub seasons: store.Table<Text, Season> = store.Table(),
  pub games: store.Table<Text, Private<Game>, store.InMemory, ByDeveloper> = store.Table(),
  pub bundles: store.Table<Text, Private<Bundle>, store.InMemory, ByDeveloper> = store.Table(),
}

pub State is store.Tables

pub const database = saved_state.Database<State>.new()

// The seasons that end on `day` or later, with their ids, in the order that they begin.
pub fn State.seasons_from(self, day: Int) -> List<(Text, Season)> {
  current = @seasons.all().to_list().filter(((_, season)) => season.span.last >= day)
  current.sorted_by(((_, season)) => season.span.first)
}

// Whether a season other than `id` has its own waits on one of these days, even if it's over.
pub fn State.has_other_waits(self, id: Str, span: Span) -> Bool {
  @seasons.all().to_list().any(((other_id, other)) => {
    other_id != id and other.waits is not none and other.span.overlaps(span)
  })
}

pub fn State.wait_policy(self) -> WaitPolicy {
  claim every sale: Sale {
    (sale.waits == result.waits_for(sale.span)) == @waits_are_exact(sale)
  }

  claim every sale: Sale {
    sale.waits.are_at_least(result.waits_for(sale.span)) == @waits_are_long_enough(sale)
  }

  claim every sale: Sale {
    (sale.good_through <= result.waits_good_through(sale.span))
      == @waits_end_with_their_season(sale)
  }

  seasons = @seasons.all()
    .values()
    .filter_map(season => SeasonWaits { span: season.span, waits: try season.waits })
  WaitPolicy { store: @waits, seasons: seasons.sorted_by(season => season.span.first) }
}

pub fn State.length_limit(self) -> LengthLimit {
  claim result.days == @longest_sale
  claim every span: Span { result.allows(span) == @allows_length(span) }

  LengthLimit { days: @longest_sale, seasons: @seasons.all().values().map(season => season.span) }
}

// Deletes a removed member's rows. The library calls it as that member.
pub fn State.remove_member(edit self, edit tx: Tx, _member_id: Str) {
  claim every id: Text { @games.row(id)?.owner != tx.user_id }
  claim every id: Text { @bundles.row(id)?.owner != tx.user_id }
  claim if (old self).has_whole_bundles() { @has_whole_bundles() }

  // A new table won't compile until it's listed here.
  State { waits: _, longest_sale: _, regions: _, seasons: _, games: _, bundles: _ } = self
  for id in @games.all_with_key(it => it.developer, tx.user_id).keys() { @games.remove(id) }
  for id in @bundles.all_with_key(it => it.developer, tx.user_id).keys() { @bundles.remove(id) }
  prove every id: Text {
    (old @games).row(id)?.owner == tx.user_id or identical(@games.row(id), (old @games).row(id))
  }

  prove every id: Text {
    (old @bundles).row(id)?.owner == tx.user_id
      or identical(@bundles.row(id), (old @bundles).row(id))
  }
}
