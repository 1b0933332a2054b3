// The tests that a change has left the past, and the accepted sales, alone. They share no code with
// Calendar's edits, so that they can catch a mistake in one of them.
part proofs/history

import ./calendar { Calendar }
import ./days { Day, Span }
import ./prices { PriceChange }
import ./sales { Percent, Sale }

fn past_launch(calendar: Calendar, today: Day) -> Day? {
  if calendar.launch <= today { calendar.launch } else { none }
}

fn past_prices(calendar: Calendar, region: Str, today: Day) -> List<PriceChange> {
  list = calendar.prices.get(region) else return []
  list.changes.filter(change => change.day <= today)
}

// What buyers have seen of a sale. One that's running is cut off at today.
data PastSale { span: Span, percent: Percent, bundle: Text? }

fn past_sales(calendar: Calendar, today: Day) -> List<PastSale> {
  calendar.sales.filter_map(sale => {
    if sale.span.first > today { return none }
    span = Span { first: sale.span.first, last: min(sale.span.last, today) }
    PastSale { span, percent: sale.percent, bundle: sale.bundle }
  })
}

pub fn keeps_history(before: Calendar, after: Calendar, today: Day) -> Bool {
  past_launch(before, today) == past_launch(after, today)
    and past_sales(before, today) == past_sales(after, today)
    and before.prices.all(
      (region, _) => past_prices(before, region, today) == past_prices(after, region, today)
    )
    and after.prices.all(
      (region, _) => past_prices(before, region, today) == past_prices(after, region, today)
    )
}

// Whether nobody could buy the game before today, as must be so of one that's just been added.
pub fn has_no_history(calendar: Calendar, today: Day) -> Bool { calendar.launch >= today }

// The first sale that begins on that day or later.
pub fn sale_from(calendar: Calendar, first: Day) -> read Sale? {
  claim if result is some(sale) { calendar.sales.has(sale) }
  claim every sale in calendar.sales {
    if sale.span.first == first { result == sale }
  }

  calendar.sales.get(calendar.sales.partition_point(other => other.span.first < first))
}

pub fn has_sale(calendar: Calendar, sale: Sale) -> Bool {
  claim result == calendar.sales.has(sale)

  sale_from(calendar, sale.span.first) == sale
}

// Whether `was` isn't over or withdrawn, and `now` is the same sale with more days at its end.
pub fn is_extension(was: Sale, now: Sale, today: Day) -> Bool {
  now.span.first == was.span.first
    and today <= was.span.last < now.span.last
    and not (was.is_withdrawn or now.is_withdrawn)
    and now.percent == was.percent
    and now.bundle == was.bundle
    and now.waits.are_at_least(was.waits)
}

// Whether every accepted sale is as it was, or else one has been withdrawn or extended and nothing
// else has changed. So no sale is lost or altered to make way for something else.
pub fn keeps_sales(before: Calendar, after: Calendar, today: Day) -> Bool {
  at = before.sales.find_where(sale => not has_sale(after, sale)) else return true
  var left = copy before.sales
  first = left[at].span.first
  if after.sales.get(at) is some(longer) and is_extension(left[at], longer, today) {
    left[at] = longer
  } else if first > today {
    _ = left.remove(at)
  } else {
    left[at] = Sale { ..left[at], span: Span { first, last: today }, is_withdrawn: true }
  }

  after.sales == left and after.launch == before.launch and after.prices == before.prices
}
