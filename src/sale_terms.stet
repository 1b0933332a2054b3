// The tests that a new or extended sale has the waits and the length that staff allow. They share
// no code with Calendar's edits, so that they can catch a mistake in one of them.
import ./calendar { Calendar }
import ./days { Day }
import ./history { has_sale, is_extension, sale_from }
import ./policy { LengthLimit, WaitPolicy }
import ./sales { Sale }

fn has_new_waits(policy: WaitPolicy, sale: Sale) -> Bool {
  sale.waits == policy.waits_for(sale.span)
    and sale.good_through <= policy.waits_good_through(sale.span)
}

// Whether this extends one of the calendar's sales, either on days that its waits were good for, or
// under waits that are as long as a new sale's.
fn has_extended_waits(policy: WaitPolicy, before: Calendar, sale: Sale, today: Day) -> Bool {
  was = sale_from(before, sale.span.first) else return false
  if not is_extension(was, sale, today) { return false }
  if sale.span.last <= was.good_through { return sale.good_through == was.good_through }
  sale.waits.are_at_least(policy.waits_for(sale.span))
    and sale.good_through <= policy.waits_good_through(sale.span)
}

// Whether each sale that has days to come was there before, or has the right waits for its days. A
// calendar only holds a sale to the waits that the sale itself carries. A new game has no `before`.
pub fn follows_wait_policy(
  policy: WaitPolicy,
  before: Calendar?,
  after: Calendar,
  today: Day,
) -> Bool {
  after.sales.all(sale => {
    if has_new_waits(policy, sale) { return true }
    was = before else return false
    sale.span.last <= today or has_sale(was, sale) or has_extended_waits(policy, was, sale, today)
  })
}

// Whether each sale that has days to come was there before, or is one that the limit allows.
pub fn follows_length_limit(
  limit: LengthLimit,
  before: Calendar?,
  after: Calendar,
  today: Day,
) -> Bool {
  after.sales.all(sale => {
    limit.allows(sale.span)
      or (before is some(was) and (sale.span.last <= today or has_sale(was, sale)))
  })
}
