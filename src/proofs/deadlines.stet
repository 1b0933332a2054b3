// The proofs that the deadlines are exact, and that a calendar accepts a price on its last day.
part of deadlines

// A change on its deadline leaves the sale standing, and one that's a day later doesn't.
pub proof fn deadlines_are_exact(sale: Sale, launch: Day, earlier: Sale, list: PriceList) {
  spec last = deadlines(sale.span.first, sale.waits)
  claim waits_for_launch(sale, launch) == (launch <= last.launch)
  claim waits_for_discount(sale, earlier) == (earlier.span.last <= last.discount_end)
  claim waits_for_prices(sale, list, launch) == every at, change in list.changes {
    deadline = if list.is_increase(at, launch) {
      last.price_increase
    } else {
      last.other_price_change
    }

    change.day <= deadline or change.day > sale.span.last
  }
}

spec fn kind_at(list: PriceList, at: Int, launch: Day) -> Kind {
  if list.is_increase(at, launch) { :price_increase } else { :other_price_change }
}

// A sale has waited for a region's prices exactly when none of them itself invalidates it.
pub proof fn prices_invalidate_one_by_one(sale: Sale, launch: Day, list: PriceList) {
  claim waits_for_prices(sale, list, launch) == every at, change in list.changes {
    not invalidates(kind_at(list, at, launch), change.day, sale)
  }
}

// Whether the change is its region's latest, and itself invalidates none of the sales.
spec fn is_harmless(change: PriceChange, region: Str, calendar: Calendar) -> Bool {
  list = calendar.prices_with(region, change)
  list.changes.last() == change and every sale in calendar.sales {
    not invalidates(kind_at(list, list.changes.size - 1, calendar.launch), change.day, sale)
  }
}

// A price that's entered on the day `now` is accepted through its `enter_by`, and not after. This
// has to edit the calendar, so it's a function, which nothing calls.
pub fn is_accepted(
  take calendar: Calendar,
  region: Str,
  change: PriceChange,
  today: Day,
  now: Day,
) -> Bool {
  proved require today <= now, is_harmless(change, region, calendar)
  claim result == (enter_by(change.day, today) is some(day) and now <= day)

  calendar.set_price(region, change, now) catch _ { return false }
  true
}
