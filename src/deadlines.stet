// The last day on which each kind of change leaves a sale standing.
part proofs/deadlines

import ./calendar { Calendar, waits_for_discount, waits_for_launch, waits_for_prices }
import ./days { Day }
import ./policy { Waits }
import ./prices { PriceChange, PriceList }
import ./sales { Sale }

// A `launch_price` is set on or before the day of the launch, so buyers never see it change.
pub type Kind = launch | launch_price | price_increase | other_price_change

// These may be days that have already gone.
pub data Deadlines { launch: Int, price_increase: Int, other_price_change: Int, discount_end: Int }

// The deadlines for a sale that begins on `first`, under `waits`.
pub fn deadlines(first: Day, waits: Waits) -> Deadlines {
  Deadlines {
    launch: first - waits.after_launch,
    price_increase: first - waits.after_increase,
    other_price_change: first,
    discount_end: first - waits.after_discount - 1,
  }
}

pub fn deadline_for(kind: Kind, first: Day, waits: Waits) -> Int {
  last = deadlines(first, waits)
  match kind {
    :launch => last.launch
    :price_increase => last.price_increase
    :launch_price | :other_price_change => last.other_price_change
  }
}

// The last day on which a price can be set for `last_day`, unless that has gone. Today's price
// can't change.
pub fn enter_by(last_day: Int, today: Day) -> Int? {
  if last_day > today { last_day - 1 } else { none }
}

pub spec fn end_in_order(sales: [Sale]) -> Bool {
  every at in 1..sales.size { sales[at - 1].span.last <= sales[at].span.last }
}

// The latest day, through `limit`, on which a change of this kind would itself invalidate none of
// the sales. One pass is enough, since a step back from a sale can only land on one that ends no
// later.
pub fn last_usable_day(sales: [Sale], kind: Kind, limit: Int) -> Int {
  proved require end_in_order(sales)
  claim result <= limit
  claim every sale in sales { not invalidates(kind, result, sale) }
  claim every later in result + 1..=limit {
    any sale in sales { invalidates(kind, later, sale) }
  }

  var day = limit
  for sale in reverse sales {
    if kind is not :launch and day > sale.span.last { break }
    day = min(day, deadline_for(kind, sale.span.first, sale.waits))
  }

  day
}

// Whether a change of this kind on `day` would itself invalidate the sale.
pub spec fn invalidates(kind: Kind, day: Int, sale: Sale) -> Bool {
  match kind {
    :launch => not waits_for_launch(sale, day)
    :price_increase => day <= sale.span.last and sale.span.first - day < sale.waits.after_increase
    :launch_price | :other_price_change => sale.span.first < day <= sale.span.last
  }
}

test "the deadlines count back from the sale's first day" {
  waits = Waits { after_launch: 30, after_increase: 20, after_discount: 10 }
  expect deadlines(200, waits)
    == Deadlines { launch: 170, price_increase: 180, other_price_change: 200, discount_end: 189 }
}
