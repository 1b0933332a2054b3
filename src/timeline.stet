// A product's prices in one region, past and planned, as a list of periods.
import ./days { Day }
import ./offers
import ./policy { LookbackDays }
import ./product { Product }

// The price and the sale stay the same throughout. The final period has no `last`, and only a sale
// has an `offer`.
pub data Period { first: Day, last: Int?, price: Int, offer: offers.Offer? }

// The days on which the price or the sale may differ from the day before's, in order.
fn turning_days(product: Product, region: Str) -> List<Day> {
  var days = List<Day>()
  for item in product.items {
    days.push(item.calendar.launch)
    if item.calendar.prices.get(region) is some(list) {
      days.append(list.changes.map(change => change.day))
    }

    for sale in item.calendar.sales {
      days.push(sale.span.first)
      if Day.of(sale.span.last + 1) is some(after) { days.push(after) }
    }
  }

  days.sort()
  days.dedup()
  days
}

pub fn timeline(product: Product, region: Str, lookback: LookbackDays) -> List<Period> {
  var periods = List<Period>()
  for day in turning_days(product, region) {
    price = offers.price_on(product, region, day) else continue
    sale = offers.running_sale(product, day)?.span
    if edit periods.last() is some(previous) {
      if previous.price == price and previous.offer?.sale == sale { continue }
      previous.last = day - 1
    }

    offer = if sale is none { none } else { offers.offer(product, region, lookback, day) }
    periods.push(Period { first: day, last: none, price, offer })
  }

  periods
}
