// The terms in which claims compare a product before and after a change.
part of product

// Whether each game has kept its past and its accepted sales.
pub spec fn keeps_commitments(before: Product, after: Product, today: Day) -> Bool {
  after.items.size == before.items.size and every at, now in after.items {
    was = before.items[at].calendar
    keeps_history(was, now.calendar, today) and keeps_sales(was, now.calendar, today)
  }
}

// A game's change leaves its bundles' sales alone, and a bundle's leaves all but its own.
pub spec fn leaves_other_sales(before: Product, after: Product) -> Bool {
  after.items.size == before.items.size and every at, item in after.items {
    every sale: Sale {
      sale.bundle == before.bundle
        or item.calendar.sales.has(sale) == before.items[at].calendar.sales.has(sale)
    }
  }
}

spec fn differs_only_in_sales(before: Product, after: Product) -> Bool {
  after.bundle == before.bundle
    and after.items.size == before.items.size
    and every at, now in after.items {
      was = before.items[at]
      now.id == was.id
        and now.title == was.title
        and now.calendar.launch == was.calendar.launch
        and identical(now.calendar.prices, was.calendar.prices)
    }
}
