// What a block means for the sale that it stops. wording.stet has the words for each consequence.
import ./blocks { Block }
import ./days { Day, Span }
import ./policy { WaitPolicy }
import ./product { Product }
import ./sales { Sale }

pub type Consequence =
  | self_explanatory
  | partway
  | end_before(Int)
  | every_sale_waits(until: Int)
  | only_a_season_helps(from: Int, until: Int)  // Every sale waits until `from`.
  | own_wait(until: Int)
  | longer_wait(until: Int)

// Returns none if the sale has to wait. It doesn't wait for what comes after its first day, and
// only has to end sooner.
fn other_than_waiting(block: Block, sale: Span) -> Consequence? {
  comes_later = block.from() > sale.first
  match block {
    :past(_) | :later_sale(_, _) => :self_explanatory
    :price_change(_, _) | :same_price(_, _) => :partway
    :increase(_, _) | :first_price(_, _) if comes_later => :partway
    :discount(_, end_before) if comes_later => :end_before(end_before)
    :launch(_) | :increase(_, _) | :first_price(_, _) | :discount(_, _) => none
  }
}

// For a new sale on these days.
pub fn for_new_sale(block: Block, sale: Span, policy: WaitPolicy, today: Day) -> Consequence {
  if other_than_waiting(block, sale) is some(found) { return found }
  (soonest, usual) = (block.first_chance(policy, today), block.until(policy.store))
  if soonest < usual { :only_a_season_helps(soonest, usual) } else { :every_sale_waits(soonest) }
}

// For an accepted sale that would become `longer`. It has waited for all that came before it, so
// any of that only stands in its way if it now has to wait longer.
pub fn for_extension(block: Block, longer: Sale) -> Consequence {
  other_than_waiting(block, longer.span) else :longer_wait(block.until(longer.waits))
}

// For an accepted sale that a change would invalidate. The `product` is as it is without that
// change.
pub fn for_accepted_sale(
  block: Block,
  sale: Sale,
  product: Product,
  policy: WaitPolicy,
  today: Day,
) -> Consequence {
  if other_than_waiting(block, sale.span) is some(found) { return found }
  until = block.until(sale.waits)
  if new_sale_is_told_the_same(block, sale, product, policy, today) {
    :every_sale_waits(until)
  } else {
    :own_wait(until)
  }
}

// Whether a new sale in this one's place would be told to wait until the same day, and nothing else
// would stop it.
fn new_sale_is_told_the_same(
  block: Block,
  sale: Sale,
  product: Product,
  policy: WaitPolicy,
  today: Day,
) -> Bool {
  waits = policy.waits_for(sale.span)
  block.first_chance(policy, today) == block.until(sale.waits) and product.items.all(item => {
    not item.calendar.blocks(today).any(other => other.stops_replacement(sale.span, waits))
  })
}
