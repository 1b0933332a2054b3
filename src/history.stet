// The tests that a change has left the past, and the accepted sales, alone. They share no code with
// Calendar's edits, so that they can catch a mistake in one of them.
part proofs/history

import ./calendar { Calendar }
import ./days { Day, Span }
import ./policy { LengthLimit, WaitPolicy }
import ./prices { PriceChange }
import ./sales { Percent, Sale }

fn past_launch(calendar: Calendar, today: Day) -> Day? {
  if calendar.launch <= today { calendar.launch } else { none }
}

fn past_prices(calendar: Calendar, region: Str, today: Day) -> List<PriceChange> {
  list = calendar.prices.get(region) else return []
  list.changes.filter(change => change.day <= today)
}

// What buyers have seen of a sale. One that's running is cut off at today.
data PastSale { span: Span, percent: Percent, bundle: Text? }

fn past_sales(calendar: Calendar, today: Day) -> List<PastSale> {
  calendar.sales.filter_map(sale => {
    if sale.span.first > today { return none }
    span = Span { first: sale.span.first, last: min(sale.span.last, today) }
    PastSale { span, percent: sale.percent, bundle: sale.bundle }
  })
}

pub fn keeps_history(before: Calendar, after: Calendar, today: Day) -> Bool {
  past_launch(before, today) == past_launch(after, today)
    and past_sales(before, today) == past_sales(after, today)
    and before.prices.all(
      (region, _) => past_prices(before, region, today) == past_prices(after, region, today)
    )
    and after.prices.all(
      (region, _) => past_prices(before, region, today) == past_prices(after, region, today)
    )
}

// Whether nobody could buy the game before today, as must be so of one that's just been added.
pub fn has_no_history(calendar: Calendar, today: Day) -> Bool { calendar.launch >= today }

fn sale_from(calendar: Calendar, first: Day) -> read Sale? {
  claim if result is some(sale) { calendar.sales.has(sale) }
  claim every sale in calendar.sales {
    if sale.span.first == first { result == sale }
  }

  calendar.sales.get(calendar.sales.partition_point(other => other.span.first < first))
}

fn has_sale(calendar: Calendar, sale: Sale) -> Bool {
  claim result == calendar.sales.has(sale)

  sale_from(calendar, sale.span.first) == sale
}

// Whether `was` isn't over or withdrawn, and `now` is the same sale with more days at its end.
pub fn is_extension(was: Sale, now: Sale, today: Day) -> Bool {
  now.span.first == was.span.first
    and today <= was.span.last < now.span.last
    and not (was.is_withdrawn or now.is_withdrawn)
    and now.percent == was.percent
    and now.bundle == was.bundle
    and now.waits.are_at_least(was.waits)
}

// Whether every accepted sale is as it was, or else one has been withdrawn or extended and nothing
// else has changed. So no sale is lost or altered to make way for something else.
pub fn keeps_sales(before: Calendar, after: Calendar, today: Day) -> Bool {
  at = before.sales.find_where(sale => not has_sale(after, sale)) else return true
  var left = copy before.sales
  first = left[at].span.first
  if after.sales.get(at) is some(longer) and is_extension(left[at], longer, today) {
    left[at] = longer
  } else if first > today {
    _ = left.remove(at)
  } else {
    left[at] = Sale { ..left[at], span: Span { first, last: today }, is_withdrawn: true }
  }

  after.sales == left and after.launch == before.launch and after.prices == before.prices
}

fn has_new_waits(policy: WaitPolicy, sale: Sale) -> Bool {
  sale.waits == policy.waits_for(sale.span)
    and sale.good_through <= policy.waits_good_through(sale.span)
}

// Whether this extends one of the calendar's sales, either on days that its waits were good for, or
// under waits that are as long as a new sale's.
fn has_extended_waits(policy: WaitPolicy, before: Calendar, sale: Sale, today: Day) -> Bool {
  was = sale_from(before, sale.span.first) else return false
  if not is_extension(was, sale, today) { return false }
  if sale.span.last <= was.good_through { return sale.good_through == was.good_through }
  sale.waits.are_at_least(policy.waits_for(sale.span))
    and sale.good_through <= policy.waits_good_through(sale.span)
}

// Whether each sale that has days to come was there before, or has the right waits for its days. A
// calendar only holds a sale to the waits that the sale itself carries. A new game has no `before`.
pub fn books_under(policy: WaitPolicy, before: Calendar?, after: Calendar, today: Day) -> Bool {
  after.sales.all(sale => {
    if has_new_waits(policy, sale) { return true }
    was = before else return false
    sale.span.last <= today or has_sale(was, sale) or has_extended_waits(policy, was, sale, today)
  })
}

// Whether each sale that has days to come was there before, or is one that the limit allows.
pub fn books_within(limit: LengthLimit, before: Calendar?, after: Calendar, today: Day) -> Bool {
  after.sales.all(sale => {
    limit.allows(sale.span)
      or (before is some(was) and (sale.span.last <= today or has_sale(was, sale)))
  })
}
