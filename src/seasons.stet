// Whether a product can still take part in each seasonal sale.
part proofs/seasons

import ./days { Day, Span }
import ./deadlines { Deadlines, Kind, deadlines, end_in_order, invalidates, last_usable_day }
import ./eligibility { Obstacle, Obstacles }
import ./policy { LengthLimit, Season, WaitPolicy, Waits }
import ./product { Item, Product }
import ./reasons { is_true_of }
import ./sales { Percent, Sale }

// A product is locked out if it has no sale for the season, and couldn't have one on all of the
// days that are left.
pub type Standing = booked | eligible | locked_out(Obstacle)

// `span` and `waits` are those of the booked sale, or else of one for the days that are left. The
// `deadlines` suit that sale, and every accepted one too.
pub data Prospect {
  id: Text,
  season: Season,
  standing: Standing,
  span: Span,
  waits: Waits,
  deadlines: Deadlines,
}

// An earlier sale that spills into the season doesn't count, since it keeps the game out of the
// rest.
fn is_for_season(sale: Sale, season: Span) -> Bool {
  season.has(sale.span.first) or (sale.span.has(season.first) and sale.span.has(season.last))
}

fn days_left(season: Season, today: Day) -> Span {
  require season.span.last > today

  Span { first: max(season.span.first, today + 1), last: season.span.last }
}

// Every sale of every game in the product, in the order that they end.
fn sales_by_end(product: Product) -> List<Sale> {
  claim every kind: Kind {
    every day: Int {
      invalidates_any(product, kind, day) == any sale in result { invalidates(kind, day, sale) }
    }
  }

  product.items.flat_map(item => item.calendar.sales).sorted_by(sale => sale.span.last)
}

// Moves each deadline but the discount's back to a day that the accepted sales allow.
fn usable(own: Deadlines, accepted: [Sale]) -> Deadlines {
  proved require end_in_order(accepted)

  Deadlines {
    launch: last_usable_day(accepted, :launch, own.launch),
    price_increase: last_usable_day(accepted, :price_increase, own.price_increase),
    other_price_change: last_usable_day(accepted, :other_price_change, own.other_price_change),
    discount_end: own.discount_end,
  }
}

// The seasons all have to end after today.
pub fn prospects(
  product: Product,
  seasons: [(Text, Season)],
  policy: WaitPolicy,
  today: Day,
) -> List<Prospect> {
  claim result.size == seasons.size and every at, prospect in result {
    prospect.id == seasons[at].0 and prospect.season == seasons[at].1
  }

  claim every prospect in result { is_accurate(prospect, product, policy, today) }
  claim every prospect in result {
    are_last_usable(prospect.deadlines, deadlines(prospect.span.first, prospect.waits), product)
  }

  obstacles = Obstacles(product, policy, today)
  accepted = sales_by_end(product)

  // A game also takes part through a sale of one of its bundles.
  sales = if product.bundle is none { product.items[0].calendar.sales } else { product.sales() }
  seasons.map(((id, season)) => {
    if sales.first_where(sale => is_for_season(sale, season.span)) is some(sale) {
      return Prospect {
        id,
        season,
        standing: :booked,
        span: sale.span,
        waits: sale.waits,
        deadlines: usable(deadlines(sale.span.first, sale.waits), accepted),
      }
    }

    span = days_left(season, today)
    waits = policy.waits_for(span)
    proof eligibility.obstacles_are_true(
      product,
      policy,
      Sale { span, percent: 1, waits, bundle: product.bundle },
      today,
    )
    standing: Standing = if obstacles.longest(span) is some(found) {
      :locked_out(found)
    } else {
      :eligible
    }

    last_days = usable(deadlines(span.first, waits), accepted)
    Prospect { id, season, standing, span, waits, deadlines: last_days }
  })
}

// The ids of the seasons that a game isn't locked out of. This runs in every change, so it searches
// the windows once for each season, and doesn't look for reasons as `prospects` does.
fn within_reach(
  game: Item,
  seasons: [(Text, Season)],
  policy: WaitPolicy,
  today: Day,
) -> Set<Text> {
  claim every id: Text {
    result.has(id)
      == any entry in seasons { entry.0 == id and can_join(game, entry.1, policy, today) }
  }

  windows = eligibility.windows(game.alone(), policy, today)
  var ids = Set<Text>()
  for (id, season) in seasons {
    span = days_left(season, today)
    window = windows.get(windows.partition_point(other => other.last < span.last))
    fits = window is some(found) and found.first <= span.first
    prove fits == eligibility.fits_in(span, windows)
    prove fits
      == game.calendar.allows(Sale { span, percent: 1, waits: policy.waits_for(span) }, today)
    can_take_part = fits or game.calendar.sales.any(sale => is_for_season(sale, season.span))
    if can_take_part { ids.add(id) }
  }

  ids
}

// The ids of the seasons that at least one of the product's games has just been locked out of.
pub fn lost(
  before: Product,
  after: Product,
  seasons: [(Text, Season)],
  policy: WaitPolicy,
  today: Day,
) -> Set<Text> {
  require before.items.size == after.items.size
  claim every id: Text {
    result.has(id) == any at, game in after.items {
      any entry in seasons {
        entry.0 == id and can_join(before.items[at], entry.1, policy, today)
      } and not any entry in seasons { entry.0 == id and can_join(game, entry.1, policy, today) }
    }
  }

  var ids = Set<Text>()
  for at, game in after.items {
    had = within_reach(before.items[at], seasons, policy, today)
    ids.add_all(had.difference(within_reach(game, seasons, policy, today)))
  }

  ids
}
