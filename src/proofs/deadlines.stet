// The proof that a last day can be used. It has to edit a calendar, so it's written as a function,
// which nothing calls.
part of deadlines

// Whether the change is its region's latest, and itself invalidates none of the sales.
spec fn is_harmless(change: PriceChange, region: Str, calendar: Calendar) -> Bool {
  list = calendar.prices_with(region, change)
  list.changes.last() == change and every sale in calendar.sales {
    not invalidates(kind_at(list, list.changes.size - 1, calendar.launch), change.day, sale)
  }
}

spec fn kind_at(list: PriceList, at: Int, launch: Day) -> Kind {
  if list.is_increase(at, launch) { :price_increase } else { :other_price_change }
}

// A price that's entered on the day `now` is accepted through its `enter_by`, and not after.
pub fn is_accepted(
  take calendar: Calendar,
  region: Str,
  change: PriceChange,
  today: Day,
  now: Day,
) -> Bool {
  proved require today <= now, is_harmless(change, region, calendar)
  claim result == (enter_by(change.day, today) is some(day) and now <= day)

  calendar.set_price(region, change, now) catch _ { return false }
  true
}
