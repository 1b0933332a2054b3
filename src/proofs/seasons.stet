// What it means for a standing in a season to be true.
part of seasons

spec fn is_during(sale: Sale, season: Span) -> Bool {
  season.first <= sale.span.first <= season.last
    or (sale.span.first <= season.first and season.last <= sale.span.last)
}

// Whether the product takes part in the season through this sale.
spec fn takes_part(product: Product, sale: Sale, season: Span) -> Bool {
  is_during(sale, season) and (product.bundle is none or sale.bundle == product.bundle)
}

spec fn invalidates_any(product: Product, kind: Kind, day: Int) -> Bool {
  any item in product.items {
    any sale in item.calendar.sales { invalidates(kind, day, sale) }
  }
}

// Whether `day` is the latest, through `limit`, on which this kind of change would invalidate no
// sale of any of the product's games.
spec fn is_last_usable(day: Int, kind: Kind, limit: Int, product: Product) -> Bool {
  day <= limit
    and not invalidates_any(product, kind, day)
    and every later in day + 1..=limit { invalidates_any(product, kind, later) }
}

// Whether these are the last days that suit both a sale with the deadlines `own` and every accepted
// one.
spec fn are_last_usable(told: Deadlines, own: Deadlines, product: Product) -> Bool {
  is_last_usable(told.launch, :launch, own.launch, product)
    and is_last_usable(told.price_increase, :price_increase, own.price_increase, product)
    and is_last_usable(
      told.other_price_change, :other_price_change, own.other_price_change, product,
    )
    and told.discount_end == own.discount_end
}

// Whether the standing is true, and the days and waits are those of the right sale.
spec fn is_accurate(prospect: Prospect, product: Product, policy: WaitPolicy, today: Day) -> Bool {
  Prospect { season, standing, span, .. } = prospect
  sales = product.items[0].calendar.sales
  waits = policy.waits_for(span)
  wanted = Sale { span, percent: 1, waits, bundle: product.bundle }
  if standing is :booked {
    return any sale in sales {
      takes_part(product, sale, season.span) and span == sale.span and prospect.waits == sale.waits
    }
  }

  not sales.any(sale => takes_part(product, sale, season.span))
    and span.first == max(season.span.first, today + 1)
    and span.last == season.span.last
    and prospect.waits == waits
    and (standing is :eligible) == product.items.all(item => item.calendar.allows(wanted, today))
    and if standing is :locked_out(found) {
      found.block.stops(span, waits) and any item in product.items {
        item.id == found.game and is_true_of(found.block, item.calendar, waits, today)
      }
    }
}

// Whether the game has a sale for the season, or would be allowed one on the days that are left.
spec fn can_join(game: Item, season: Season, policy: WaitPolicy, today: Day) -> Bool {
  first = max(season.span.first, today + 1)
  if game.calendar.sales.any(sale => is_during(sale, season.span)) { return true }
  if first > season.span.last { return false }
  span = Span { first, last: season.span.last }
  game.calendar.allows(Sale { span, percent: 1, waits: policy.waits_for(span) }, today)
}

// A product that's told that it's eligible can have a sale on all of the days that are left,
// however short the longest sale is. This has to edit the product, so it's a function, which
// nothing calls.
pub fn book_days_left(
  take product: Product,
  prospect: Prospect,
  percent: Percent,
  policy: WaitPolicy,
  limit: LengthLimit,
  today: Day,
) {
  proved require is_accurate(prospect, product, policy, today), prospect.standing is :eligible
  proved require limit.seasons.has(prospect.season.span)
  claim succeeds

  product.book(product.sale(prospect.span, percent, policy), limit, today)
}
