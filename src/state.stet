// The stored data, and the rules that every change to it has to pass.
import server/private_rows { Private }
import server/saved_state { Tx }
import server/store
import ./calendar { Calendar }
import ./policy { Region }

pub const staff_role = 1

pub type Title = Text where 1 <= it.size <= 200

pub data Game { title: Title, calendar: Calendar }

pub data ByDeveloper { developer: store.Index<Text> }

pub ByDeveloper is store.Indexes<Text, Private<Game>> {
  fn add_keys(edit self, _id: Text, row: Private<Game>) { @developer.add(row.owner) }
}

// A developer's plans are secret, so only access.stet can look inside their rows.
pub type State {
  pub regions: store.Table<Text, Region> = store.Table(),
  pub games: store.Table<Text, Private<Game>, store.InMemory, ByDeveloper> = store.Table(),
}

pub State is store.Tables

pub const database = saved_state.Database<State>.new()

// Deletes a removed member's rows. The library calls it as that member.
pub fn State.remove_member(edit self, edit tx: Tx, _member_id: Str) {
  State { regions: _, games: _ } = self  // A new table won't compile until it's listed here.
  for id in @games.all_with_key(it => it.developer, tx.user_id).keys() { @games.remove(id) }
}

pub State is saved_state.Stored {
  keeps_members = true

  fn rules(before: State, after: State, edit tx: Tx) {
    // A new table won't compile until it's listed here. Give it a rule, or write `name: _`.
    State { regions, games } = after

    is_policy_unchanged = regions.all_changes(before.regions, (_, _, _) => false)
    tx.guard_rule("only staff change the policy", tx.role >= staff_role or is_policy_unchanged)

    // Stored prices are bare numbers, whose meaning comes from their region.
    keeps_currency = regions.all_changes(before.regions, (_, was, now) => {
      was is none or was?.currency == now?.currency
    })

    tx.guard_rule("a region keeps its currency", keeps_currency)

    only_own_games = games.all_old_rows(before.games, row => row.owner == tx.user_id)
      and games.all_new_values(before.games, row => row.owner, id => id == tx.user_id)
    tx.guard_rule("a developer changes only their own games", only_own_games)

    tx.guard_rule(
      "a developer has at most 1,000 games",
      games.count_by(it => it.developer, tx.user_id) <= 1_000,
      message: "a developer can have at most 1,000 games",
    )
  }
}
