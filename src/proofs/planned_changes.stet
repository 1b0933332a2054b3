// What a last day promises, and the lemmas that prove it.
part of planned_changes

spec fn is_listed(changes: [PlannedChange], region: Text?, day: Day) -> Bool {
  any change in changes { change.region == region and change.day == day }
}

// Whether `moved` is the list with its change at `at` made on `day` instead.
spec fn is_put_off(list: PriceList, at: Int, day: Day, moved: PriceList) -> Bool {
  list.changes.get(at) is some(was) and every change: PriceChange {
    moved.changes.has(change)
      == if change.day == day {
        change.amount == was.amount
      } else {
        change.day != was.day and list.changes.has(change)
      }
  }
}

// Whether a sale that has waited for the launch and the prices still has, once the change is put
// off to `day`.
spec fn survives(sale: Sale, calendar: Calendar, change: PlannedChange, day: Day) -> Bool {
  match change.region {
    none => waits_for_launch(sale, day)
      and every _, list in calendar.prices { waits_for_prices(sale, list, day) }
    some(region) => calendar.prices.get(region) is some(list) and any at, planned in list.changes {
      planned.day == change.day and every moved: PriceList {
        if is_put_off(list, at, day, moved) { waits_for_prices(sale, moved, calendar.launch) }
      }
    }
  }
}

// The change can be put off to any day through its last, and every accepted sale will stand.
spec fn keeps_accepted_sales(change: PlannedChange, calendar: Calendar) -> Bool {
  every day: Day {
    if change.day <= day <= (change.last_day?.day else day) {
      every sale in calendar.sales { survives(sale, calendar, change, day) }
    }
  }
}

// Whether the sale has the prospect's days and waits, and has waited for the launch and prices.
spec fn could_run(sale: Sale, prospect: Prospect, calendar: Calendar) -> Bool {
  sale.span == prospect.span
    and sale.waits == prospect.waits
    and waits_for_launch(sale, calendar.launch)
    and every _, list in calendar.prices { waits_for_prices(sale, list, calendar.launch) }
}

// The same of its last day for a season, and a sale in any season. A change that's given no such
// day costs none through its last.
spec fn keeps_seasons(change: PlannedChange, calendar: Calendar, prospects: [Prospect]) -> Bool {
  every day: Day {
    if change.day <= day <= (change.next_season?.day else change.last_day?.day else day) {
      every prospect in prospects {
        every sale: Sale {
          if could_run(sale, prospect, calendar) { survives(sale, calendar, change, day) }
        }
      }
    }
  }
    and if change.next_season is some(season) {
      any prospect in prospects {
        prospect.id == season.id and change.day <= prospect.span.last
      }
    }
}

// On its last day for a season, the change itself invalidates no accepted sale. If that means
// putting it off, they all still stand, whatever else is planned.
spec fn can_use_season_day(change: PlannedChange, calendar: Calendar) -> Bool {
  if change.next_season is some(season) {
    every sale in calendar.sales {
      not invalidates(change.kind, season.day, sale)
        and if Day.of(season.day) is some(day) and day >= change.day {
          survives(sale, calendar, change, day)
        }
    }
  }
}

// A price that's put off, but not as far as the next, keeps its place in the list.
proof fn keeps_its_place(list: PriceList, at: Int, day: Day, moved: PriceList) {
  require is_put_off(list, at, day, moved), 0 <= at < list.changes.size, list.changes[at].day <= day
  require at + 1 == list.changes.size or day < list.changes[at + 1].day
  claim moved.changes
    == list.changes.with_item_at(at, PriceChange { day, amount: list.changes[at].amount })

  expected = list.changes.with_item_at(at, PriceChange { day, amount: list.changes[at].amount })
  prove every j in 0..list.changes.size {
    every i in 0..j { list.changes[i].day < list.changes[j].day }
  }

  same_members_sorted(moved.changes, expected, (a, b) => a.day < b.day)
}

// Whether the change at `at` is the same kind of change on `day`, and is in time for the sale.
spec fn is_in_time(sale: Sale, list: PriceList, at: Int, launch: Day, day: Day) -> Bool {
  list.changes.get(at) is some(change)
    and change.day <= day
    and (at + 1 == list.changes.size or day < list.changes[at + 1].day)
    and (change.day > launch or day <= launch)
    and (sale.span.last < day
      or day + (if list.is_increase(at, launch) { sale.waits.after_increase } else { 0 })
        <= sale.span.first)
}

proof fn price_can_wait(calendar: Calendar, change: PlannedChange, list: PriceList, at: Int) {
  require change.region is some(region) and calendar.prices.get(region) == list
  require list.changes.get(at)?.day == change.day
  claim every day: Day {
    every sale: Sale {
      if waits_for_prices(sale, list, calendar.launch)
          and is_in_time(sale, list, at, calendar.launch, day) {
        survives(sale, calendar, change, day)
      }
    }
  } by {
    if waits_for_prices(sale, list, calendar.launch)
        and is_in_time(sale, list, at, calendar.launch, day) {
      prove every moved: PriceList {
        if is_put_off(list, at, day, moved) { waits_for_prices(sale, moved, calendar.launch) }
      } by {
        keeps_its_place(list, at, day, moved)
      }
    }
  }
}
