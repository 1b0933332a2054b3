// The proof that a withdrawal is final.
part of history

// The harm: a sale that was withdrawn while it ran gains a day. No change that passes both
// `keeps_history` and `keeps_sales` gives it one, or forgets that it was withdrawn.
pub proof fn withdrawals_are_final(before: Calendar, after: Calendar, sale: Sale, today: Day) {
  require keeps_history(before, after, today), keeps_sales(before, after, today)
  require before.sales.has(sale), sale.is_withdrawn, sale.span.first <= today
  claim any now in after.sales {
    now.span.first == sale.span.first and now.span.last <= sale.span.last and now.is_withdrawn
  }
}
