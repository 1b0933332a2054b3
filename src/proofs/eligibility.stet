// The lemma and the terms by which blocks that have the store's waits are proved to answer for a
// season's too.
part of eligibility

// A sale is free of the blocks under its own waits exactly when it is under the store's, or within
// a season that isn't over.
proof fn seasons_add_their_gaps(blocks: [Block], policy: WaitPolicy, span: Span, today: Day) {
  require every block in blocks { block.until == block.until_under(policy.store) }
  require span.first > today or blocks.any(block => block.stops_under(policy.waits_for(span), span))
  claim blocks.any(block => block.stops_under(policy.waits_for(span), span))
    == (blocks.any(block => block.stops(span)) and every season in policy.seasons {
      if season.span.last > today and season.span.covers(span) {
        blocks.any(block => block.stops_in(season, span))
      }
    })
}

// Whether `found` is one of the blocks, as it would be under other `waits`.
spec fn is_retimed(found: Block, blocks: [Block], waits: Waits) -> Bool {
  any block in blocks {
    found.from == block.from
      and found.cause == block.cause
      and found.until == block.until_under(waits)
  }
}

spec fn is_stopped(span: Span, waits: Waits, blocks: [Block]) -> Bool {
  any block in blocks { block.stops(span) and block.stops_under(waits, span) }
}

// Whether the blocks say exactly which sales the calendar refuses, and give true reasons.
spec fn answer_for(blocks: [Block], calendar: Calendar, sale: Sale, today: Day) -> Bool {
  calendar.allows(sale, today) == not is_stopped(sale.span, sale.waits, blocks)
    and every found: Block {
      if is_retimed(found, blocks, sale.waits) { is_true_of(found, calendar, sale.waits, today) }
    }
}
