// The terms in which claims compare a product before and after a change.
part of product

// Whether each game has kept its past and its accepted sales.
pub spec fn keeps_commitments(before: Product, after: Product, today: Day) -> Bool {
  after.items.size == before.items.size and every at, now in after.items {
    was = before.items[at].calendar
    keeps_history(was, now.calendar, today) and keeps_sales(was, now.calendar, today)
  }
}

// A game's change leaves its bundles' sales alone, and a bundle's leaves all but its own.
pub spec fn leaves_other_sales(before: Product, after: Product) -> Bool {
  after.items.size == before.items.size and every at, item in after.items {
    every sale: Sale {
      sale.bundle == before.bundle
        or item.calendar.sales.has(sale) == before.items[at].calendar.sales.has(sale)
    }
  }
}

spec fn differs_only_in_sales(before: Product, after: Product) -> Bool {
  after.bundle == before.bundle
    and after.items.size == before.items.size
    and every at, now in after.items {
      was = before.items[at]
      now.id == was.id
        and now.title == was.title
        and now.calendar.launch == was.calendar.launch
        and identical(now.calendar.prices, was.calendar.prices)
    }
}

spec fn can_replace(product: Product, sale: Sale, longer: Sale) -> Bool {
  every item in product.items {
    item.calendar.sales.has(sale) and item.calendar.allows_instead(longer)
  }
}

spec fn is_replaced_in_all(before: Product, after: Product, sale: Sale, longer: Sale) -> Bool {
  after.items.size == before.items.size and every at, item in after.items {
    is_replaced(before.items[at].calendar.sales, item.calendar.sales, sale, longer)
  }
}

// Whether the reason is true of the game that it names. A game only lacks the sale if its bundle
// isn't whole, which no saved one can be.
spec fn blames_a_game(
  why: Refused,
  product: Product,
  sale: Sale,
  longer: Sale,
  today: Day,
) -> Bool {
  any item in product.items {
    item.id == why.game
      and (stops_extension(why.refusal, item.calendar, longer, today)
        or not item.calendar.sales.has(sale))
  }
}

// Whether each sale that has changed is an extension, either on days that its waits were good for,
// or under waits that are as long as a new sale's.
spec fn extends_under(policy: WaitPolicy, before: Product, after: Product, today: Day) -> Bool {
  after.items.size == before.items.size and every at, item in after.items {
    earlier = before.items[at].calendar.sales
    every sale in item.calendar.sales {
      earlier.has(sale) or any was in earlier {
        is_extension(was, sale, today)
          and if sale.span.last <= was.good_through {
            sale.good_through == was.good_through
          } else {
            sale.waits.are_at_least(policy.waits_for(sale.span))
              and sale.good_through <= policy.waits_good_through(sale.span)
          }
      }
    }
  }
}
