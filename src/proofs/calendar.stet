// The terms in which claims describe a calendar's edits, and the lemmas that follow from its rules.
part of calendar

// Whether `after` is `before` but for the sale that begins on `first`, which has gone if it hadn't
// begun, and otherwise ends today for good.
pub spec fn is_withdrawal(before: [Sale], after: [Sale], first: Day, today: Day) -> Bool {
  any at, sale in before {
    sale.span.first == first
      and if first > today {
        after == before.without(at)
      } else {
        ended = Sale { ..sale, span: Span { first, last: today }, is_withdrawn: true }
        after == before.with_item_at(at, ended)
      }
  }
}

// Whether `after` has `now` in the place of `was`, and is otherwise `before`.
pub spec fn is_replaced(before: [Sale], after: [Sale], was: Sale, now: Sale) -> Bool {
  after.size == before.size and every sale: Sale {
    after.has(sale) == (sale == now or (sale != was and before.has(sale)))
  }
}

// The harm that the waits are there to prevent, for any two sales and not just neighbors.
pub proof fn discounts_keep_their_distance(calendar: Calendar) {
  claim every later in 0..calendar.sales.size {
    every earlier in 0..later {
      (a, b) = (calendar.sales[earlier], calendar.sales[later])
      a.span.last < b.span.first and b.span.first - a.span.last > b.waits.after_discount
    }
  }
}

// The harm that a season's waits mustn't do: to let off a sale that has a day outside the season,
// or to forgive something that happened after the season had begun.
pub proof fn seasons_forgive_only_what_came_before(
  calendar: Calendar,
  policy: WaitPolicy,
  sale: Sale,
  today: Day,
) {
  require sale.waits == policy.waits_for(sale.span), calendar.allows(sale, today)

  spec usual = policy.store
  spec first = sale.span.first
  claim first - calendar.launch >= usual.after_launch
    or is_forgiven(calendar.launch, sale.span, policy)
  claim every _, list in calendar.prices {
    every at, change in list.changes {
      if list.is_increase(at, calendar.launch) and change.day <= sale.span.last {
        first - change.day >= usual.after_increase or is_forgiven(change.day, sale.span, policy)
      }
    }
  }

  claim every other in calendar.sales {
    if other.span.first <= sale.span.last {
      first - other.span.last > usual.after_discount
        or is_forgiven(other.span.last + 1, sale.span, policy)
    }
  }
}

// Whether a season that has its own waits has all of the sale's days, and didn't begin before
// `day`.
spec fn is_forgiven(day: Int, sale: Span, policy: WaitPolicy) -> Bool {
  any season in policy.seasons {
    day <= season.span.first <= sale.first and sale.last <= season.span.last
  }
}

// Two games that had a sale in common still agree once it's withdrawn from both.
pub proof fn withdrawals_agree(
  one: Calendar,
  one_after: Calendar,
  other: Calendar,
  other_after: Calendar,
  first: Day,
  bundle: Text?,
  today: Day,
) {
  require one.has_editable_sale(first, bundle, today)
  require every sale in one.sales { sale.bundle != bundle or other.sales.has(sale) }
  require is_withdrawal(one.sales, one_after.sales, first, today),
    is_withdrawal(other.sales, other_after.sales, first, today)
  claim every sale in one_after.sales { sale.bundle != bundle or other_after.sales.has(sale) }

  discounts_keep_their_distance(one)
  discounts_keep_their_distance(other)
}
