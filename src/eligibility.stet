// The dates on which a product may be discounted.
part proofs/eligibility

import ./blocks { Block }
import ./calendar { Calendar, Sale }
import ./days { Day, Span, final_day }
import ./policy { SeasonWaits, WaitPolicy, Waits }
import ./product { Product }
import ./reasons { is_true_of }

pub spec fn fits_in(span: Span, windows: [Span]) -> Bool {
  any window in windows { window.first <= span.first and span.last <= window.last }
}

// The stretches of days between the blocks, in order.
fn gaps(blocks: [Block]) -> List<Span> {
  claim every span: Span {
    fits_in(span, result) == not blocks.any(block => block.stops(span))
  }

  claim every at in 1..result.size { result[at - 1].last < result[at].first }

  in_order = blocks.sorted_by(block => block.from)
  var found = List<Span>(), free_from = 0
  for at, block in in_order {
    invariant every gap in found {
      every i in at..in_order.size { gap.last < in_order[i].from }
    }

    invariant every span: Span {
      (fits_in(span, found) or free_from <= span.first)
        == not in_order[..at].any(done => done.stops(span))
    }

    if free_from < block.from { found.push(Span { first: free_from, last: block.from - 1 }) }
    free_from = max(free_from, block.until)
  }

  if free_from <= final_day { found.push(Span { first: free_from, last: final_day }) }
  found
}

// The same for the sales within a season, given the blocks that have the store's waits.
fn gaps_in(season: SeasonWaits, blocks: [Block]) -> List<Span> {
  claim every span: Span {
    fits_in(span, result)
      == (season.span.covers(span) and not blocks.any(block => block.stops_in(season, span)))
  }

  // There may be thousands of earlier blocks for each season, so they aren't copied or sorted.
  var opens: Int = season.span.first, during = List<Block>()
  for at, block in blocks {
    invariant opens >= season.span.first
    invariant every span: Span {
      if season.span.covers(span) {
        (span.first < opens or during.any(later => later.stops(span)))
          == blocks[..at].any(done => done.stops_in(season, span))
      }
    }

    if block.from <= season.span.first {
      if block.until > opens { opens = max(opens, block.until_in(season)) }
    } else if block.from <= season.span.last {
      during.push(Block { ..block, until: block.until_in(season) })
    }
  }

  gaps(during).filter_map(gap => {
    (first, last) = (max(gap.first, opens), min(gap.last, season.span.last))
    if first <= last { Span { first, last } } else { none }
  })
}

// Each begins and ends after the one before, so none lies within another.
pub spec fn are_staggered(spans: [Span]) -> Bool {
  every at in 1..spans.size {
    spans[at - 1].first < spans[at].first and spans[at - 1].last < spans[at].last
  }
}

// Puts the spans in order, and leaves out each that lies within another.
fn outermost(spans: [Span]) -> List<Span> {
  claim every span: Span { fits_in(span, result) == fits_in(span, spans) }
  claim are_staggered(result)

  in_order = spans.sorted_by(span => (span.first, -span.last))
  var kept = List<Span>()
  for at, span in in_order {
    invariant every one in kept { in_order[..at].has(one) }
    invariant every i in 0..at { fits_in(in_order[i], kept) }

    if kept.last() is some(previous) and span.last <= previous.last { continue }
    kept.push(span)
  }

  kept
}

// A new sale that isn't too long is accepted exactly when it lies within one of these.
pub fn windows(product: Product, policy: WaitPolicy, today: Day) -> List<Span> {
  claim every sale: Sale {
    if sale.waits == policy.waits_for(sale.span) {
      fits_in(sale.span, result)
        == every item in product.items { item.calendar.allows(sale, today) }
    }
  }

  claim are_staggered(result)

  all = product.items.flat_map(item => item.calendar.blocks(policy.store, today))
  to_come = policy.seasons.filter(season => season.span.last > today)
  usual = gaps(all)
  seasonal = to_come.flat_map(season => gaps_in(season, all))
  prove every sale: Sale {
    (every item in product.items { item.calendar.allows(sale, today) })
      == not all.any(block => block.stops_under(sale.waits, sale.span))
  }

  prove every span: Span {
    fits_in(span, seasonal) == any season in to_come {
      season.span.covers(span) and not all.any(block => block.stops_in(season, span))
    }
  }

  prove every span: Span {
    (fits_in(span, usual) or fits_in(span, seasonal))
      == not all.any(block => block.stops_under(policy.waits_for(span), span))
  } by {
    sale = Sale { span, percent: 1, waits: policy.waits_for(span) }
    prove span.first > today or not product.items[0].calendar.allows(sale, today)
    seasons_add_their_gaps(all, policy, span, today)
  }

  outermost(usual + seasonal)
}

pub data Obstacle { game: Text, block: Block }

// Each game's id and its blocks under the store's waits, kept so that many spans can be tried
// against them.
pub type Obstacles { policy: WaitPolicy, games: List<(Text, List<Block>)> }

pub fn Obstacles.new(product: Product, policy: WaitPolicy, today: Day) -> Obstacles {
  games = product.items.map(item => (copy item.id, item.calendar.blocks(policy.store, today)))
  Obstacles { policy, games }
}

// As `blocks.obstacle`, for a sale whose `waits` may be shorter than those of the blocks.
fn obstacle_under(waits: Waits, blocks: [Block], span: Span) -> Block? {
  claim (result is none) == not is_stopped(span, waits, blocks)
  claim if result is some(found) { found.stops(span) and is_retimed(found, blocks, waits) }

  found = try blocks
    .filter(block => block.stops(span) and span.first < block.until_under(waits))
    .max_by(block => block.until_under(waits))
  Block { ..found, until: found.until_under(waits) }
}

// Of all that stops a sale of the product on these days, returns what lasts longest.
pub fn Obstacles.longest(self, span: Span) -> Obstacle? {
  claim (result is none)
    == every entry in @games { not is_stopped(span, @policy.waits_for(span), entry.1) }
  claim if result is some(found) {
    found.block.stops(span) and any entry in @games {
      entry.0 == found.game and is_retimed(found.block, entry.1, @policy.waits_for(span))
    }
  }

  waits = @policy.waits_for(span)
  @games
    .filter_map(((game, all)) => Obstacle { game, block: try obstacle_under(waits, all, span) })
    .max_by(found => found.block.until)
}

// A developer is given a reason exactly when a sale would be refused, and it's true of the game
// that it names.
pub proof fn obstacles_are_true(product: Product, policy: WaitPolicy, sale: Sale, today: Day) {
  require sale.waits == policy.waits_for(sale.span)
  claim if Obstacles(product, policy, today).longest(sale.span) returns found {
    (found is none) == every item in product.items { item.calendar.allows(sale, today) }
  }

  claim if Obstacles(product, policy, today).longest(sale.span) returns some(found) {
    found.block.stops(sale.span) and any item in product.items {
      item.id == found.game and is_true_of(found.block, item.calendar, sale.waits, today)
    }
  }

  if Obstacles(product, policy, today) returns obstacles {
    prove every at, item in product.items {
      answer_for(obstacles.games[at].1, item.calendar, sale, today)
    }
  }
}
