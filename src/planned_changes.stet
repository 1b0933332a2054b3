// A game's launch and price changes that are still to come, and how long each can be put off.
part proofs/planned_changes

import ./calendar { Calendar, waits_for_launch, waits_for_prices }
import ./days { Day, final_day }
import ./deadlines { Kind, deadline_for, invalidates, last_usable_day }
import ./prices { PriceChange, PriceList }
import ./sales { Sale }
import ./seasons { Prospect }

// What a change would run into if it were put off any further.
pub type Limit = sale | next_price | launch

pub data LastDay { day: Int, limit: Limit }

// The last day on which the change keeps the game's place in a season.
pub data SeasonDeadline { id: Text, name: Text, day: Int }

pub data PlannedChange {
  kind: Kind,
  region: Text?,
  day: Day,
  last_day: LastDay?,
  next_season: SeasonDeadline?,
}

// Every later sale counts, and not just the next, since each has its own waits.
fn sale_limits(sales: [Sale], kind: Kind, day: Day) -> List<LastDay> {
  sales.filter_map(sale => {
    if sale.span.last < day { return none }
    LastDay { day: deadline_for(kind, sale.span.first, sale.waits), limit: :sale }
  })
}

// The season that putting the change off would cost first, which needn't be the first to begin.
// Its last day is then moved back, to no later than `limit` and clear of the accepted sales.
fn next_season(
  calendar: Calendar,
  prospects: [Prospect],
  kind: Kind,
  day: Day,
  limit: Day,
) -> SeasonDeadline? {
  at_stake = prospects.filter(prospect => day <= prospect.span.last)
  next = try at_stake.min_by(prospect => deadline_for(kind, prospect.span.first, prospect.waits))
  deadline = min(deadline_for(kind, next.span.first, next.waits), limit)
  SeasonDeadline {
    id: next.id,
    name: next.season.name,
    day: last_usable_day(calendar.sales, kind, deadline),
  }
}

fn planned_launch(calendar: Calendar, prospects: [Prospect]) -> PlannedChange {
  claim keeps_accepted_sales(result, calendar), keeps_seasons(result, calendar, prospects)
  claim can_use_season_day(result, calendar)
  claim result.day <= (result.last_day?.day else result.day)

  PlannedChange {
    kind: :launch,
    region: none,
    day: calendar.launch,
    last_day: sale_limits(calendar.sales, :launch, calendar.launch).min_by(last => last.day),
    next_season: next_season(calendar, prospects, :launch, calendar.launch, limit: final_day),
  }
}

fn planned_price(
  calendar: Calendar,
  prospects: [Prospect],
  region: Str,
  list: PriceList,
  at: Int,
) -> PlannedChange {
  proved require calendar.prices.get(region) == list
  claim keeps_accepted_sales(result, calendar), keeps_seasons(result, calendar, prospects)
  claim can_use_season_day(result, calendar)
  claim result.day <= (result.last_day?.day else result.day)

  day = list.changes[at].day
  kind: Kind = if day <= calendar.launch {
    :launch_price
  } else if list.is_increase(at, calendar.launch) {
    :price_increase
  } else {
    :other_price_change
  }

  // Past the launch or the region's next price, it could be another kind of change.
  var limits = sale_limits(calendar.sales, kind, day)
  if kind is :launch_price {
    limits.push(LastDay { day: calendar.launch, limit: :launch })
  }

  var limit: Day = final_day
  if list.changes.get(at + 1) is some(next) {
    limit = next.day - 1
    limits.push(LastDay { day: limit, limit: :next_price })
  }

  season = if kind is :launch_price {
    none
  } else {
    next_season(calendar, prospects, kind, day, limit)
  }

  planned = PlannedChange {
    kind,
    region,
    day,
    last_day: limits.min_by(last => last.day),
    next_season: season,
  }

  proof price_can_wait(calendar, planned, list, at)
  planned
}

// In the order that they happen. `prospects` are the game's.
pub fn planned_changes(
  calendar: Calendar,
  prospects: [Prospect],
  today: Day,
) -> List<PlannedChange> {
  claim every change in result { keeps_accepted_sales(change, calendar) }
  claim every change in result { keeps_seasons(change, calendar, prospects) }
  claim every change in result { can_use_season_day(change, calendar) }

  // Those would be true of no changes at all, or of last days that come before the changes.
  claim every change in result { today < change.day <= (change.last_day?.day else change.day) }
  claim if calendar.launch > today { is_listed(result, none, calendar.launch) }
  claim every region, list in calendar.prices {
    every change in list.changes { change.day <= today or is_listed(result, region, change.day) }
  }

  var planned = List<PlannedChange>()
  if calendar.launch > today { planned.push(planned_launch(calendar, prospects)) }
  for region, list in calendar.prices {
    for at, change in list.changes {
      if change.day > today {
        planned.push(planned_price(calendar, prospects, region, list, at))
      }
    }
  }

  planned.sorted_by(change => change.day)
}
