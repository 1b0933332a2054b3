// The lemmas and the terms by which windows and obstacles are proved to match the rules.
part of eligibility

spec fn are_stretches_of(blocks: [Block], waits: Waits, stretches: [Stretch]) -> Bool {
  stretches.size == blocks.size and every at, block in blocks {
    stretches[at].from == block.from() and stretches[at].until == block.until(waits)
  }
}

// It's `block.stops` for a sale within the season, under the waits that the season gives it.
spec fn stops_within(season: SeasonWaits, store: Waits, block: Block, span: Span) -> Bool {
  block.from() <= span.last and span.first < block.until_in_season(season, store)
}

// A sale is free of the blocks under its own waits exactly when it is under the store's, or within
// a season that isn't over.
proof fn seasons_add_their_gaps(blocks: [Block], policy: WaitPolicy, span: Span, today: Day) {
  require span.first > today or blocks.any(block => block.stops(span, policy.waits_for(span)))
  claim blocks.any(block => block.stops(span, policy.waits_for(span)))
    == (blocks.any(block => block.stops(span, policy.store)) and every season in policy.seasons {
      if season.span.last > today and season.span.covers(span) {
        blocks.any(block => stops_within(season, policy.store, block, span))
      }
    })
}

// Whether the blocks say exactly which sales the calendar refuses, and give true reasons.
spec fn answer_for(blocks: [Block], calendar: Calendar, sale: Sale, today: Day) -> Bool {
  calendar.allows(sale, today) == not blocks.any(block => block.stops(sale.span, sale.waits))
    and every block in blocks { is_true_of(block, calendar, sale.waits, today) }
}

// A developer is given a reason exactly when a sale would be refused, and it's true of the game
// that it names.
pub proof fn obstacles_are_true(product: Product, policy: WaitPolicy, sale: Sale, today: Day) {
  require sale.waits == policy.waits_for(sale.span)
  claim if Obstacles(product, policy, today).longest(sale.span) returns found {
    (found is none) == every item in product.items { item.calendar.allows(sale, today) }
  }

  claim if Obstacles(product, policy, today).longest(sale.span) returns some(found) {
    found.block.stops(sale.span, sale.waits) and any item in product.items {
      item.id == found.game and is_true_of(found.block, item.calendar, sale.waits, today)
    }
  }

  if Obstacles(product, policy, today) returns obstacles {
    prove every at, item in product.items {
      answer_for(obstacles.games[at].1, item.calendar, sale, today)
    }
  }
}
