// Booking, withdrawing and extending a game's sales.
part of calendar

pub fn Calendar.book(edit self, sale: Sale, today: Day) {
  claim keeps_history(old self, self, today), keeps_sales(old self, self, today)
  claim succeeds == (old self).allows(sale, today)
  claim if succeeds { is_permutation(@sales, old @sales + [sale]) }
  claim if fails Refusal(why) { stops_sale(why, old self, sale, today) }

  if obstacle(@blocks(today), sale.span, sale.waits) is some(block) {
    fail Refusal.blocked(sale, by: block)
  }

  @sales.insert(@sales.partition_point(other => other.span.first < sale.span.first), sale)
}

// Whether the game has a sale that begins on `first`, isn't over, and is this bundle's. With no
// `bundle`, it has to be the game's own. Only such a sale can be withdrawn or extended.
pub spec fn Calendar.has_editable_sale(self, first: Day, bundle: Text?, today: Day) -> Bool {
  any sale in @sales {
    sale.span.first == first and sale.bundle == bundle and sale.span.last >= today
  }
}

// The position of that sale.
pub fn Calendar.find_editable(
  self,
  first: Day,
  bundle: Text?,
  wanted: SaleEdit,
  today: Day,
) -> Int {
  claim succeeds == @has_editable_sale(first, bundle, today)
  claim if succeeds {
    @sales.get(result) is some(sale)
      and sale.span.first == first
      and sale.bundle == bundle
      and sale.span.last >= today
      and every other in @sales { other.span.first != first or other == sale }
  }

  claim if fails Refusal(why) { denies_sale_edit(why, @sales, first, bundle, today) }

  at = @sales.find_where(sale => sale.span.first == first) else fail Refusal.no_such_sale
  if @sales[at].bundle != bundle {
    fail if bundle is none { Refusal.sale_is_a_bundles(wanted) } else { Refusal.no_such_sale }
  }

  if @sales[at].span.last < today { fail Refusal.sale_is_over }
  at
}

// Drops the sale that begins on `first`. If it has begun, it ends tonight instead, since buyers
// have already paid its price.
pub fn Calendar.withdraw(edit self, first: Day, bundle: Text?, today: Day) {
  claim keeps_history(old self, self, today), keeps_sales(old self, self, today)
  claim every sale in old @sales { sale.span.first == first or @sales.has(sale) }
  claim every sale: Sale {
    sale.bundle == bundle or @sales.has(sale) == (old @sales).has(sale)
  }

  claim succeeds == (old self).has_editable_sale(first, bundle, today)
  claim if succeeds { is_withdrawal(old @sales, @sales, first, today) }
  claim if fails Refusal(why) { denies_sale_edit(why, @sales, first, bundle, today) }

  at = @find_editable(first, bundle, :withdraw, today)
  if first > today {
    _ = @sales.remove(at)
  } else {
    @sales[at] = Sale { ..@sales[at], span: Span { first, last: today }, is_withdrawn: true }
  }
}

// Puts `longer` in the place of `sale`, or names the earliest thing that stands in its way.
pub fn Calendar.extend(edit self, sale: Sale, longer: Sale, today: Day) {
  proved require is_extension(sale, longer, today)
  claim keeps_history(old self, self, today), keeps_sales(old self, self, today)
  claim succeeds == ((old @sales).has(sale) and (old self).allows_instead(longer))
  claim if succeeds { is_replaced(old @sales, @sales, sale, longer) }
  claim if fails Refusal(why) {
    if @sales.has(sale) { stops_extension(why, self, longer, today) } else { why is :no_such_sale }
  }

  at = @sales.find(sale) else fail Refusal.no_such_sale
  in_the_way = @blocks(today).filter(block => block.stops_replacement(longer.span, longer.waits))
  if in_the_way.min_by(block => block.from()) is some(block) {
    fail Refusal.cannot_extend(to: longer, by: block)
  }

  @sales[at] = longer
}
