// Proves that a bundle's discount makes its games wait, and that what's planned for later days
// makes no difference to the days through today.
part of offers

// The harm: a bundle is discounted on some day, and one of its games is too before its wait is
// over.
pub proof fn a_discount_makes_every_game_wait(product: Product, day: Day, next: Sale, today: Day) {
  require product.is_whole(), next.span.first > day
  claim if running_sale(product, day) is not none {
    every item in product.items {
      if item.calendar.allows(next, today) or item.calendar.sales.has(next) {
        next.span.first - day > next.waits.after_discount
      }
    }
  }
}

// Whether the two differ only in what's planned for after today.
pub spec fn have_same_past(one: Product, other: Product, today: Day) -> Bool {
  one.bundle == other.bundle
    and one.items.size == other.items.size
    and every at, item in one.items {
      keeps_history(item.calendar, other.items[at].calendar, today)
    }
}

// The harm that `keeps_history` is there to prevent: a change in what a buyer paid on a past day.
pub proof fn past_prices_stand(one: Product, other: Product, region: Str, day: Int, today: Day) {
  require have_same_past(one, other, today), day <= today
  claim price_on(one, region, day) == price_on(other, region, day)

  prove every at, item in one.items {
    game_price(item.calendar, region, day) == game_price(other.items[at].calendar, region, day)
  } by {
    past_game_prices_stand(item.calendar, other.items[at].calendar, region, day, today)
  }

  past_sales_stand(one.items[0].calendar, other.items[0].calendar, one.bundle, day, today)

  prove one.items.map(item => game_price(item.calendar, region, day) else 0)
    == other.items.map(item => game_price(item.calendar, region, day) else 0)
  prove one.items.sum(item => game_price(item.calendar, region, day) else 0)
    == other.items.sum(item => game_price(item.calendar, region, day) else 0)
}

proof fn past_sales_stand(one: Calendar, other: Calendar, bundle: Text?, day: Int, today: Day) {
  require keeps_history(one, other, today), day <= today
  claim sale_on(one, bundle, day)?.percent == sale_on(other, bundle, day)?.percent
  claim sale_on(one, bundle, day)?.span.first == sale_on(other, bundle, day)?.span.first
}

proof fn past_game_prices_stand(one: Calendar, other: Calendar, region: Str, day: Int, today: Day) {
  require keeps_history(one, other, today), day <= today
  claim game_price(one, region, day) == game_price(other, region, day)

  past_sales_stand(one, other, none, day, today)
  prove every change: PriceChange {
    if change.day <= today {
      one.has_price(region, change) == other.has_price(region, change)
    }
  }

  if one.prices.get(region) is some(was) and other.prices.get(region) is some(now) {
    prices.later_changes_are_ignored(was, now, day)
  }

  prove one.prices.get(region)?.amount_on(day) == other.prices.get(region)?.amount_on(day)
}

// Today's offer gives away nothing of what's planned for later, but for the last day of a sale that
// has begun.
pub proof fn plans_stay_out_of_the_offer(
  one: Product,
  other: Product,
  region: Str,
  lookback: LookbackDays,
  today: Day,
) {
  require have_same_past(one, other, today)
  require running_sale(one, today)?.span.last == running_sale(other, today)?.span.last
  claim if offer(one, region, lookback, today) returns shown
      and offer(other, region, lookback, today) returns other_shown {
    shown == other_shown
  }

  past_sales_stand(one.items[0].calendar, other.items[0].calendar, one.bundle, today, today)
  prove running_sale(one, today)?.span == running_sale(other, today)?.span
  past_prices_stand(one, other, region, today, today)
  if offer(one, region, lookback, today) returns some(shown)
      and offer(other, region, lookback, today) returns some(other_shown) {
    until = shown.sale?.first else today

    // The lookback period is all in the past.
    prove every day in until - lookback..until {
      price_on(one, region, day) == price_on(other, region, day)
    } by {
      // No plan reaches a day that has gone.
      past_prices_stand(one, other, region, day, today)
    }

    prove shown.price == other_shown.price and shown.sale == other_shown.sale
  }
}
