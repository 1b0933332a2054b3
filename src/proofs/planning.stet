// The terms and the lemmas by which each use of `replan` is proved to keep `State.rules`.
part of planning

spec fn has_same_games(before: Product, after: Product) -> Bool {
  after.bundle == before.bundle
    and after.items.size == before.items.size
    and every at, item in after.items { item.id == before.items[at].id }
}

spec fn has_right_waits(before: Product, after: Product, state: State, today: Day) -> Bool {
  after.items.size == before.items.size and every at, item in after.items {
    state.changed_sales_have_right_waits(before.items[at].calendar, item.calendar, today)
  }
}

spec fn is_within_limit(before: Product, after: Product, state: State, today: Day) -> Bool {
  after.items.size == before.items.size and every at, item in after.items {
    state.changed_sales_are_short_enough(before.items[at].calendar, item.calendar, today)
  }
}

// Whether each game that has one of the items' ids is as that item has it, and the rest are as they
// were.
spec fn is_saved(before: State, after: State, developer: Str, items: [Item]) -> Bool {
  every id: Text {
    match items.last_where(item => item.id == id) {
      some(item) => after.holds(developer, item)
      none => identical(after.games.row(id), before.games.row(id))
    }
  }
}

proof fn saving_keeps_bundles_whole(
  before: State,
  after: State,
  developer: Str,
  was: Product,
  now: Product,
) {
  require before.has_whole_bundles(), before.has_product(developer, was)
  require has_same_games(was, now), leaves_other_sales(was, now), now.is_whole()
  require is_saved(before, after, developer, now.items), identical(after.bundles, before.bundles)
  claim after.has_whole_bundles()

  prove every owner: Text {
    every game: Text {
      every sale: Sale {
        if after.has_sale(owner, game, sale) { after.is_shared(owner, game, sale) }
      }
    }
  } by {
    // Only the product's own sales have changed, and it's still whole.
    prove every id: Text {
      if owner != developer or sale.bundle != was.bundle {
        after.has_sale(owner, id, sale) == before.has_sale(owner, id, sale)
      }
    }
  }
}

proof fn saving_keeps_commitments(
  before: State,
  after: State,
  developer: Str,
  was: Product,
  now: Product,
  today: Day,
) {
  require before.has_product(developer, was),
    has_same_games(was, now),
    keeps_commitments(was, now, today)
  require has_right_waits(was, now, before, today),
    is_within_limit(was, now, before, today),
    is_saved(before, after, developer, now.items)
  claim every id: Text {
    identical(after.games.row(id), before.games.row(id))
      or (before.calendar_of(developer, id) is some(earlier)
        and after.calendar_of(developer, id) is some(later)
        and keeps_history(earlier, later, today)
        and keeps_sales(earlier, later, today)
        and before.changed_sales_have_right_waits(earlier, later, today)
        and before.changed_sales_are_short_enough(earlier, later, today))
  }
}
