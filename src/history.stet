// The test that a change has left the past alone. It shares no code with Calendar's edits, so that
// it can catch a mistake in one of them.
import ./calendar { Calendar, Sale }
import ./days { Day, Span }
import ./prices { PriceChange }

// What a calendar says about the days through some day.
data History { launch: Day?, prices: Map<Text, List<PriceChange>>, sales: List<Sale> }

fn history(calendar: Calendar, today: Day) -> History {
  var prices = Map<Text, List<PriceChange>>()
  for region, list in calendar.prices {
    made = list.changes.filter(change => change.day <= today)
    if not made.is_empty() { prices[region] = made }
  }

  sales = calendar.sales.filter(sale => sale.span.first <= today).map(sale => {
    Sale { ..sale, span: Span { first: sale.span.first, last: min(sale.span.last, today) } }
  })

  History { launch: if calendar.launch <= today { calendar.launch } else { none }, prices, sales }
}

pub fn keeps_history(before: Calendar, after: Calendar, today: Day) -> Bool {
  history(before, today) == history(after, today)
}
