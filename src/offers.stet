// What a buyer pays on a day, and the saving that may be advertised. Nothing is stored when an
// offer starts or ends: it all follows from the calendar and the date, so no job can run late.
part proofs/offers

import json { Json }
import ./calendar { Calendar }
import ./days { Day, Span }
import ./history { keeps_history }
import ./policy { LookbackDays }
import ./prices { PriceChange }
import ./product { Product }
import ./sales { Percent, Sale }

// Rounds down, so that a buyer gets at least the percentage.
pub fn discounted(amount: Int, percent: Percent) -> Int {
  require amount >= 0
  claim 100 * result <= amount * (100 - percent) < 100 * (result + 1)
  claim 0 <= result <= amount

  amount * (100 - percent) / 100
}

// The sale that's running for this bundle, or for the game alone if `bundle` is none.
fn sale_on(calendar: Calendar, bundle: Text?, day: Int) -> Sale? {
  claim if result is some(sale) {
    calendar.sales.has(sale) and sale.span.has(day) and sale.bundle == bundle
  }

  claim every sale in calendar.sales {
    if sale.span.has(day) and sale.bundle == bundle { result == sale }
  }

  sale = try calendar.sales.get(calendar.sales.partition_point(other => other.span.last < day))
  if sale.span.first <= day and sale.bundle == bundle { sale } else { none }
}

// What the game costs by itself. It's none if it can't be bought there that day.
fn game_price(calendar: Calendar, region: Str, day: Int) -> Int? {
  claim (result is none)
    == (day < calendar.launch or calendar.prices.get(region)?.amount_on(day) is none)
  claim if result is some(price) and calendar.prices.get(region)?.amount_on(day) is some(regular) {
    price
      == if sale_on(calendar, none, day) is some(sale) {
        regular * (100 - sale.percent) / 100
      } else {
        regular
      }
  }

  if day < calendar.launch { return none }
  regular = try calendar.prices.get(region)?.amount_on(day)
  if sale_on(calendar, none, day) is some(sale) {
    discounted(regular, sale.percent)
  } else {
    regular
  }
}

// Any of a bundle's games would give the same answer, since `access.product` only returns one
// that's whole.
pub fn running_sale(product: Product, day: Int) -> Sale? {
  claim if result is some(sale) { sale.span.has(day) and sale.bundle == product.bundle }
  claim if product.is_whole() {
    every item in product.items { result == sale_on(item.calendar, product.bundle, day) }
  }

  sale_on(product.items[0].calendar, product.bundle, day)
}

// What a buyer pays. A bundle costs what its games do that day, less its own discount.
pub fn price_on(product: Product, region: Str, day: Int) -> Int? {
  claim never panics
  claim (result is none)
    == product.items.any(item => game_price(item.calendar, region, day) is none)
  claim if result is some(price) {
    total = product.items.sum(item => game_price(item.calendar, region, day) else 0)
    percent = if product.bundle is none { 0 } else { running_sale(product, day)?.percent else 0 }
    price == total * (100 - percent) / 100 and price >= 0
  }

  var total = 0
  for item in product.items { total += try game_price(item.calendar, region, day) }
  if product.bundle is not none and running_sale(product, day) is some(sale) {
    return discounted(total, sale.percent)
  }

  total
}

// Whether `lowest` is the least that the product cost on the days from `from` up to `until`, or is
// none if it couldn't be bought on any of them.
spec fn is_lowest(lowest: Int?, product: Product, region: Str, from: Int, until: Int) -> Bool {
  every day in from..until {
    if price_on(product, region, day) is some(price) { lowest is some(least) and least <= price }
  } and (lowest is none or any day in from..until { price_on(product, region, day) == lowest })
}

fn lowest_before(product: Product, region: Str, until: Day, lookback: LookbackDays) -> Int? {
  claim is_lowest(result, product, region, until - lookback, until)

  var lowest: Int? = none
  for day in until - lookback..until {
    price = price_on(product, region, day) else continue
    lowest = min(price, lowest else price)
  }

  lowest
}

pub data Saving { amount: Int, percent: Int }
pub Saving is Json

// Returns none if there's nothing to advertise. The percentage is rounded down.
fn saving(price: Int, lowest: Int) -> Saving? {
  require price >= 0

  if price >= lowest { return none }
  Saving { amount: lowest - price, percent: (lowest - price) * 100 / lowest }
}

// The least discount off `full_price` that has a saving to advertise, or none if none has.
pub fn least_percent(full_price: Int, lowest: Int?) -> Percent? {
  require full_price >= 0
  claim every percent: Percent {
    (lowest is some(least) and full_price * (100 - percent) / 100 < least)
      == (result is some(needed) and percent >= needed)
  }

  to_beat = try lowest
  if to_beat <= 0 { return none }
  if full_price <= to_beat { 1 } else { 100 * (full_price - to_beat) / full_price + 1 }
}

pub data Offer { price: Int, lowest_recent_price: Int?, sale: Span?, saving: Saving? }

// The lookback period ends as a sale begins, so the saving is the same on each of its days. Returns
// none if the product can't be bought there that day.
pub fn offer(product: Product, region: Str, lookback: LookbackDays, day: Day) -> Offer? {
  claim result?.price == price_on(product, region, day)
  claim if result is some(offer) {
    until = offer.sale?.first else day
    offer.sale == running_sale(product, day)?.span
      and is_lowest(offer.lowest_recent_price, product, region, until - lookback, until)
  }

  claim if result is some(offer) {
    (offer.saving is not none)
      == (offer.sale is not none
        and offer.lowest_recent_price is some(lowest)
        and offer.price < lowest)
  }

  claim if result is some(offer)
      and offer.saving is some(saved)
      and offer.lowest_recent_price is some(lowest) {
    saved.amount == lowest - offer.price
      and saved.percent * lowest <= 100 * saved.amount < (saved.percent + 1) * lowest
  }

  // The harm: nobody is told that they save more than they do, against any recent day's price.
  claim if result is some(offer) and offer.saving is some(saved) and offer.sale is some(span) {
    every earlier in span.first - lookback..span.first {
      if price_on(product, region, earlier) is some(was) { offer.price + saved.amount <= was }
    }
  }

  price = try price_on(product, region, day)
  sale = running_sale(product, day)?.span
  lowest = lowest_before(product, region, sale?.first else day, lookback)
  saved = if sale is not none and lowest is some(least) { saving(price, least) } else { none }
  Offer { price, lowest_recent_price: lowest, sale, saving: saved }
}
