// The stored data, and the rules that every change to it has to pass.
import server/saved_state { Tx }
import server/store
import ./policy { Region }

pub const staff_role = 1

pub type State { pub regions: store.Table<Text, Region> = store.Table() }
pub State is store.Tables

pub const database = saved_state.Database<State>.new()

// Deletes a removed member's rows. The library calls it as that member.
pub fn State.remove_member(edit self, edit _tx: Tx, _member_id: Str) {
  State { regions: _ } = self  // A new table won't compile until it's listed here.
}

pub State is saved_state.Stored {
  keeps_members = true

  fn rules(before: State, after: State, edit tx: Tx) {
    // A new table won't compile until it's listed here. Give it a rule, or write `name: _`.
    State { regions } = after

    is_policy_unchanged = regions.all_changes(before.regions, (_, _, _) => false)
    tx.guard_rule("only staff change the policy", tx.role >= staff_role or is_policy_unchanged)

    // Stored prices are bare numbers, whose meaning comes from their region.
    keeps_currency = regions.all_changes(before.regions, (_, was, now) => {
      was is none or was?.currency == now?.currency
    })

    tx.guard_rule("a region keeps its currency", keeps_currency)
  }
}
