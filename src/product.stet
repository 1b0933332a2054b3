// Something that can be bought and discounted: one game, or a bundle of them.
part proofs/product

import ./calendar { Calendar, is_replaced, is_withdrawal, withdrawals_agree }
import ./days { Day, Span }
import ./history { is_extension, keeps_history, keeps_sales }
import ./policy { LengthLimit, WaitPolicy }
import ./reasons { denies_sale_edit, stops_extension, stops_sale }
import ./refusals { Refusal }
import ./sales { Percent, Sale }

pub type Title = Text where 1 <= it.size <= 200

pub type ProductId = game(Text) | bundle(Text)

pub data Item { id: Text, title: Title, calendar: Calendar }

// A game by itself has no `bundle`, and is its own only item. A bundle has at most 50.
pub data Product { bundle: Text?, items: List<Item> } where 1 <= items.size <= 50

pub fn Item.alone(self) -> Product { Product { bundle: none, items: [self] } }

// Whether each of a bundle's sales that's in one of its games is in all of them.
pub spec fn Product.is_whole(self) -> Bool {
  every item in @items {
    every sale in item.calendar.sales {
      if sale.bundle == @bundle {
        every other in @items { other.calendar.sales.has(sale) }
      }
    }
  }
}

// It names the `game` that stands in the way, if any one does.
pub data Refused { game: Text?, refusal: Refusal }

// If this fails, earlier items have been changed, so don't save the product.
pub fn Product.change_each(edit self, change: fn(edit Calendar) fails Refusal) {
  for edit item in @items {
    change(edit item.calendar) catch refusal { fail Refused { game: item.id, refusal } }
  }
}

// A new sale on these days, with the waits that the policy gives it.
pub fn Product.sale(self, span: Span, percent: Percent, policy: WaitPolicy) -> Sale {
  claim result.is_fair_under(policy)

  (waits, good_through) = (policy.waits_for(span), policy.waits_good_through(span))
  Sale { span, percent, waits, bundle: @bundle, good_through }
}

// A bundle's sale goes in the calendar of each of its games, where it waits, and makes others wait,
// as the game's own would.
pub fn Product.book(edit self, sale: Sale, limit: LengthLimit, today: Day) {
  claim succeeds
    == (limit.allows(sale.span) and every item in old @items { item.calendar.allows(sale, today) })
  claim differs_only_in_sales(old self, self)
  claim if succeeds { keeps_commitments(old self, self, today) }
  claim if succeeds {
    every item in @items { item.calendar.sales.has(sale) }
  }

  claim if succeeds {
    every at, item in @items {
      is_permutation(item.calendar.sales, (old @items)[at].calendar.sales + [sale])
    }
  }

  claim if fails Refused(why) {
    if why.refusal is :too_long(days) {
      days == limit.days and not limit.allows(sale.span)
    } else {
      any item in old @items {
        item.id == why.game and stops_sale(why.refusal, item.calendar, sale, today)
      }
    }
  }

  if not limit.allows(sale.span) { fail Refused { game: none, refusal: :too_long(limit.days) } }
  @change_each(calendar => calendar.book(sale, today))
}

// A bundle's sale is withdrawn from every game in it.
pub fn Product.withdraw(edit self, first: Day, today: Day) {
  claim succeeds
    == every item in old @items { item.calendar.has_editable_sale(first, old @bundle, today) }
  claim differs_only_in_sales(old self, self)
  claim if succeeds { keeps_commitments(old self, self, today) }
  claim if succeeds {
    every at, item in @items {
      is_withdrawal((old @items)[at].calendar.sales, item.calendar.sales, first, today)
    }
  }

  claim if fails Refused(why) {
    any item in old @items {
      item.id == why.game
        and denies_sale_edit(why.refusal, item.calendar.sales, first, @bundle, today)
    }
  }

  claim if succeeds { leaves_other_sales(old self, self) }
  claim if succeeds and (old self).is_whole() { @is_whole() }

  bundle = @bundle
  @change_each(calendar => calendar.withdraw(first, bundle, today))
  prove every i in 0..@items.size {
    every j in 0..@items.size {
      if (old self).is_whole() {
        every sale in @items[i].calendar.sales {
          sale.bundle != bundle or @items[j].calendar.sales.has(sale)
        }
      }
    }
  } by {
    if (old self).is_whole() {
      withdrawals_agree(
        (old @items)[i].calendar,
        @items[i].calendar,
        (old @items)[j].calendar,
        @items[j].calendar,
        first,
        bundle,
        today,
      )
    }
  }
}

// Moves the last day of the sale that begins on `first`, in every game that it's in.
pub fn Product.extend(
  edit self,
  first: Day,
  last: Day,
  policy: WaitPolicy,
  limit: LengthLimit,
  today: Day,
) {
  claim differs_only_in_sales(old self, self)
  claim if succeeds { keeps_commitments(old self, self, today) }
  claim if succeeds { leaves_other_sales(old self, self) }
  claim if succeeds and (old self).is_whole() { @is_whole() }
  claim if succeeds { extends_under(policy, old self, self, today) }

  spec was = old @items[0]
  claim if not was.calendar.has_editable_sale(first, old @bundle, today) {
    fails Refused(why)
      and why.game == was.id
      and denies_sale_edit(why.refusal, was.calendar.sales, first, @bundle, today)
  }

  claim every sale in was.calendar.sales {
    if sale.span.first == first and sale.bundle == old @bundle and sale.span.last >= today {
      if sale.is_withdrawn {
        fails Refused(why) and why.refusal is :sale_withdrawn
      } else if last == sale.span.last {
        succeeds and identical(self, old self)
      } else if last < sale.span.last {
        fails Refused(why) and why.refusal == :too_short(sale.span.last)
      } else if not limit.allows(Span { first, last }) {
        fails Refused(why) and why.refusal == :too_long(limit.days)
      } else {
        longer = sale.extended_to(last, policy)
        succeeds == can_replace(old self, sale, longer)
          and if fails Refused(why) {
            blames_a_game(why, old self, sale, longer, today)
          } else {
            is_replaced_in_all(old self, self, sale, longer)
          }
      }
    }
  }

  lead = @items[0]
  at = lead.calendar.find_editable(first, @bundle, :extend, today) catch refusal {
    fail Refused { game: lead.id, refusal }
  }

  sale = copy lead.calendar.sales[at]
  if sale.is_withdrawn { fail Refused { game: none, refusal: :sale_withdrawn } }
  if last == sale.span.last { return }
  if last < sale.span.last {
    fail Refused { game: none, refusal: :too_short(sale.span.last) }
  }

  longer = sale.extended_to(last, policy)
  if not limit.allows(longer.span) { fail Refused { game: none, refusal: :too_long(limit.days) } }
  @extend_each(sale, longer, today)
}

fn Product.extend_each(edit self, sale: Sale, longer: Sale, today: Day) {
  proved require is_extension(sale, longer, today)
  claim succeeds == can_replace(old self, sale, longer)
  claim differs_only_in_sales(old self, self)
  claim if succeeds { keeps_commitments(old self, self, today) }
  claim if succeeds { is_replaced_in_all(old self, self, sale, longer) }
  claim if fails Refused(why) { blames_a_game(why, old self, sale, longer, today) }

  @change_each(calendar => calendar.extend(sale, longer, today))
}

// The sales of the product itself. A game's leave out those of its bundles.
pub fn Product.sales(self) -> List<Sale> {
  @items[0].calendar.sales.filter(sale => sale.bundle == @bundle)
}
