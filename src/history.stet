// The test that a change has left the past alone. It shares no code with Calendar's edits, so that
// it can catch a mistake in one of them.
import ./calendar { Calendar, Sale }
import ./days { Day, Span }
import ./prices { PriceChange }

fn past_launch(calendar: Calendar, today: Day) -> Day? {
  if calendar.launch <= today { calendar.launch } else { none }
}

fn past_prices(calendar: Calendar, region: Str, today: Day) -> List<PriceChange> {
  list = calendar.prices.get(region) else return []
  list.changes.filter(change => change.day <= today)
}

// A sale that's running is cut off at today.
fn past_sales(calendar: Calendar, today: Day) -> List<Sale> {
  calendar.sales.filter_map(sale => {
    if sale.span.first > today { return none }
    Sale { ..sale, span: Span { first: sale.span.first, last: min(sale.span.last, today) } }
  })
}

pub fn keeps_history(before: Calendar, after: Calendar, today: Day) -> Bool {
  past_launch(before, today) == past_launch(after, today)
    and past_sales(before, today) == past_sales(after, today)
    and before.prices.all(
      (region, _) => past_prices(before, region, today) == past_prices(after, region, today)
    )
    and after.prices.all(
      (region, _) => past_prices(before, region, today) == past_prices(after, region, today)
    )
}

// Whether nobody could buy the game before today, as must be so of one that's just been added.
pub fn has_no_history(calendar: Calendar, today: Day) -> Bool { calendar.launch >= today }
