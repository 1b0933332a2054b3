// The dates on which a product may be discounted.
part proofs/eligibility

import ./blocks { Block, obstacle }
import ./calendar { Calendar }
import ./days { Day, Span, final_day }
import ./policy { SeasonWaits, WaitPolicy, Waits }
import ./product { Product }
import ./reasons { is_true_of }
import ./sales { Sale }

pub spec fn fits_in(span: Span, windows: [Span]) -> Bool {
  any window in windows { window.first <= span.first and span.last <= window.last }
}

// The time that a block takes up, from the start of `from` to the start of `until`.
data Stretch { from: Int, until: Int } where from <= until and from <= final_day

fn Stretch.meets(self, span: Span) -> Bool { span.first < @until and @from <= span.last }

// Each block's stretch under the store's waits. No new sale has longer ones, so these quickly rule
// out most of the blocks for each of many seasons.
fn usual_stretches(blocks: [Block], store: Waits) -> List<Stretch> {
  claim are_stretches_of(blocks, store, result)

  blocks.map(block => Stretch { from: block.from(), until: block.until(store) })
}

// The days between the stretches, in order.
fn gaps(stretches: [Stretch]) -> List<Span> {
  claim every span: Span {
    fits_in(span, result) == not stretches.any(stretch => stretch.meets(span))
  }

  claim every at in 1..result.size { result[at - 1].last < result[at].first }

  in_order = stretches.sorted_by(stretch => stretch.from)
  var found = List<Span>(), free_from = 0
  for at, stretch in in_order {
    invariant every gap in found {
      every i in at..in_order.size { gap.last < in_order[i].from }
    }

    invariant every span: Span {
      (fits_in(span, found) or free_from <= span.first)
        == not in_order[..at].any(done => done.meets(span))
    }

    if free_from < stretch.from {
      found.push(Span { first: free_from, last: stretch.from - 1 })
    }

    free_from = max(free_from, stretch.until)
  }

  if free_from <= final_day { found.push(Span { first: free_from, last: final_day }) }
  found
}

// The days between the blocks, for the sales within a season.
fn gaps_in(season: SeasonWaits, store: Waits, blocks: [Block], usual: [Stretch]) -> List<Span> {
  proved require are_stretches_of(blocks, store, usual)
  claim every span: Span {
    fits_in(span, result)
      == (season.span.covers(span)
        and not blocks.any(block => stops_within(season, store, block, span)))
  }

  // There may be thousands of earlier blocks for each season, so they aren't copied or sorted.
  var opens: Int = season.span.first, during = List<Stretch>()
  for at, Stretch { from, until } in usual {
    invariant opens >= season.span.first
    invariant every span: Span {
      if season.span.covers(span) {
        (span.first < opens or during.any(later => later.meets(span)))
          == blocks[..at].any(done => stops_within(season, store, done, span))
      }
    }

    if from <= season.span.first {
      if until > opens {
        opens = max(opens, blocks[at].until_in_season(season, store))
      }
    } else if from <= season.span.last {
      during.push(Stretch { from, until: blocks[at].until_in_season(season, store) })
    }
  }

  gaps(during).filter_map(gap => {
    (first, last) = (max(gap.first, opens), min(gap.last, season.span.last))
    if first <= last { Span { first, last } } else { none }
  })
}

// Each begins and ends after the one before, so none lies within another.
pub spec fn are_staggered(spans: [Span]) -> Bool {
  every at in 1..spans.size {
    spans[at - 1].first < spans[at].first and spans[at - 1].last < spans[at].last
  }
}

// Puts the spans in order, and leaves out each that lies within another.
fn outermost(spans: [Span]) -> List<Span> {
  claim every span: Span { fits_in(span, result) == fits_in(span, spans) }
  claim are_staggered(result)

  in_order = spans.sorted_by(span => (span.first, -span.last))
  var kept = List<Span>()
  for at, span in in_order {
    invariant every one in kept { in_order[..at].has(one) }
    invariant every i in 0..at { fits_in(in_order[i], kept) }

    if kept.last() is some(previous) and span.last <= previous.last { continue }
    kept.push(span)
  }

  kept
}

// A new sale that isn't too long is accepted exactly when it lies within one of these.
pub fn windows(product: Product, policy: WaitPolicy, today: Day) -> List<Span> {
  claim every sale: Sale {
    if sale.waits == policy.waits_for(sale.span) {
      fits_in(sale.span, result)
        == every item in product.items { item.calendar.allows(sale, today) }
    }
  }

  claim are_staggered(result)

  all = product.items.flat_map(item => item.calendar.blocks(today))
  stretches = usual_stretches(all, policy.store)
  to_come = policy.seasons.filter(season => season.span.last > today)
  usual = gaps(stretches)
  seasonal = to_come.flat_map(season => gaps_in(season, policy.store, all, stretches))
  prove every sale: Sale {
    (every item in product.items { item.calendar.allows(sale, today) })
      == not all.any(block => block.stops(sale.span, sale.waits))
  }

  prove every span: Span {
    fits_in(span, seasonal) == any season in to_come {
      season.span.covers(span)
        and not all.any(block => stops_within(season, policy.store, block, span))
    }
  }

  prove every span: Span {
    (fits_in(span, usual) or fits_in(span, seasonal))
      == not all.any(block => block.stops(span, policy.waits_for(span)))
  } by {
    sale = Sale { span, percent: 1, waits: policy.waits_for(span) }
    prove span.first > today or not product.items[0].calendar.allows(sale, today)
    seasons_add_their_gaps(all, policy, span, today)
  }

  outermost(usual + seasonal)
}

pub data Obstacle { game: Text, block: Block }

// Leaves out the blocks that are over, which may be most of them. `past` outlasts those.
fn blocks_left(calendar: Calendar, store: Waits, today: Day) -> List<Block> {
  claim every sale: Sale {
    if store.are_at_least(sale.waits) { answer_for(result, calendar, sale, today) }
  }

  var blocks = calendar.blocks(today)
  blocks.retain(block => block.until(store) > today)
  blocks
}

// Each game's id and its blocks, kept so that many spans can be tried against them.
pub type Obstacles { policy: WaitPolicy, games: List<(Text, List<Block>)> }

pub fn Obstacles.new(product: Product, policy: WaitPolicy, today: Day) -> Obstacles {
  games = product.items.map(item => (copy item.id, blocks_left(item.calendar, policy.store, today)))
  Obstacles { policy, games }
}

// Of all that stops a new sale of the product on these days, returns what lasts longest.
pub fn Obstacles.longest(self, span: Span) -> Obstacle? {
  claim (result is none) == every entry in @games {
    not entry.1.any(block => block.stops(span, @policy.waits_for(span)))
  }

  claim if result is some(found) {
    found.block.stops(span, @policy.waits_for(span))
      and any entry in @games { entry.0 == found.game and entry.1.has(found.block) }
  }

  waits = @policy.waits_for(span)
  @games
    .filter_map(((game, all)) => Obstacle { game, block: try obstacle(all, span, waits) })
    .max_by(found => found.block.until(waits))
}
