// The lemma by which a withdrawal is proved to keep a bundle whole.
part of calendar

// Two games that had a sale in common still agree once it's withdrawn from both.
pub proof fn withdrawals_agree(
  one: Calendar,
  one_after: Calendar,
  other: Calendar,
  other_after: Calendar,
  first: Day,
  bundle: Text?,
  today: Day,
) {
  require one.has_editable_sale(first, bundle, today)
  require every sale in one.sales { sale.bundle != bundle or other.sales.has(sale) }
  require is_withdrawal(one.sales, one_after.sales, first, today),
    is_withdrawal(other.sales, other_after.sales, first, today)
  claim every sale in one_after.sales { sale.bundle != bundle or other_after.sales.has(sale) }

  discounts_keep_their_distance(one)
  discounts_keep_their_distance(other)
}
