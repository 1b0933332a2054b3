// The discount that it takes for a season's sale to advertise a saving.
import ./offers { least_percent, running_sale }
import ./policy { LookbackDays }
import ./price_steps { Discounts, PriceSteps }
import ./product { Product }
import ./sales { Percent }
import ./seasons { Prospect }

// A game that's booked through a bundle has no sale of its own to advertise.
fn has_sale_to_advertise(product: Product, prospect: Prospect) -> Bool {
  match prospect.standing {
    :booked => running_sale(product, prospect.span.first) is not none
    :eligible => true
    :locked_out(_) => false
  }
}

// For each of the product's prospects, the least percentage by region, or none if no sale would
// advertise a saving there. It leaves out a region where the product isn't sold as the sale begins.
pub fn percents_for_saving(
  product: Product,
  prospects: [Prospect],
  lookback_in: fn(Str) -> LookbackDays,
) -> List<Map<Text, Percent?>> {
  var found = List.filled(prospects.size, Map<Text, Percent?>())
  is_wanted = prospects.map(prospect => has_sale_to_advertise(product, prospect))
  if not is_wanted.has(true) { return found }

  discounts = Discounts(product)
  for region, _ in product.items[0].calendar.prices {
    (steps, lookback) = (PriceSteps(product, discounts, region), lookback_in(region))
    for at, prospect in prospects {
      if not is_wanted[at] { continue }
      full_price = steps.full_price_on(prospect.span.first) else continue
      lowest = steps.lowest_before(prospect.span.first, lookback)
      found[at][region] = least_percent(full_price, lowest)
    }
  }

  found
}
