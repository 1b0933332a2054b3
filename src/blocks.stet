// Every reason that a sale can't run is a stretch of time that it mustn't touch.
import ./days { Day, Span }
import ./policy { SeasonWaits, WaitPolicy, Waits }

// A block has no waits of its own, so those of the sale that's tried against it say when it ends.
// Each accepted sale makes two, and `end_before` is the day before which earlier sales must end.
pub type Block =
  | past(today: Day)
  | launch(Day)
  | increase(region: Text, day: Day)
  | first_price(region: Text, day: Day)      // After the launch, it's waited for as an increase is.
  | price_change(region: Text, day: Day)     // A price can't change partway through a sale.
  | same_price(region: Text, day: Day)       // Nor can it be set again.
  | later_sale(span: Span, end_before: Int)  // The days that a sale needs to have free before it.
  | discount(span: Span, end_before: Int)    // A sale's own days, and the wait after them.

// The block begins as this day does.
pub fn Block.from(self) -> Int {
  match self {
    :past(_) | :launch(_) => 0
    :increase(_, day) | :first_price(_, day) | :price_change(_, day) | :same_price(_, day) => day
    :later_sale(_, end_before) => end_before
    :discount(span, _) => span.first
  }
}

// For a sale with these waits, it ends as this day begins. If that's `from`, it's just that
// midnight, and the sale may run on either side of it.
pub fn Block.until(self, waits: Waits) -> Int {
  match self {
    :past(today) => today + 1
    :launch(day) => day + waits.after_launch
    :increase(_, day) | :first_price(_, day) => day + waits.after_increase
    :price_change(_, day) | :same_price(_, day) => day
    :later_sale(span, _) => span.first
    :discount(span, _) => span.last + 1 + waits.after_discount
  }
}

// Whether it stops a new sale that has these days and waits.
pub fn Block.stops(self, span: Span, waits: Waits) -> Bool {
  span.first < @until(waits) and @from() <= span.last
}

// The same for a sale that takes the place of the accepted one with the same first day, as its
// extension does. It may have begun, and it waits only for the discounts before it.
pub fn Block.stops_replacement(self, span: Span, waits: Waits) -> Bool {
  @stops(span, waits) and match self {
    :past(_) => false
    :discount(other, _) => other.first < span.first
    else => true
  }
}

// The day from which the wait after it is counted, if it has one.
fn Block.wait_begins(self) -> Int? {
  match self {
    :launch(day) | :increase(_, day) | :first_price(_, day) => day
    :discount(span, _) => span.last + 1
    :past(_) | :price_change(_, _) | :same_price(_, _) | :later_sale(_, _) => none
  }
}

// The first day on which a sale within the season has waited for it. Such a sale's waits reach back
// to the season's first day, so only one that has begun by then is shorter than the `store`'s.
pub fn Block.until_in_season(self, season: SeasonWaits, store: Waits) -> Int {
  if @wait_begins() is some(day) and day <= season.span.first {
    min(@until(store), @until(season.waits))
  } else {
    @until(store)
  }
}

// The first day on which any new sale has waited for it. It's when the store's wait ends, unless a
// season lets one begin sooner.
pub fn Block.first_chance(self, policy: WaitPolicy, today: Day) -> Int {
  claim every span: Span {
    if today < span.first < result { span.first < @until(policy.waits_for(span)) }
  }

  claim result <= @until(policy.store)
  claim if result < @until(policy.store) {
    Day.of(result) is some(day)
      and day > today
      and day >= @until(policy.waits_for(Span { first: day, last: day }))
  }

  var soonest = @until(policy.store)
  for season in policy.seasons {
    day = max(@until_in_season(season, policy.store), max(season.span.first, today + 1))
    if day <= season.span.last { soonest = min(soonest, day) }
  }

  soonest
}

// Of the blocks that stop a new sale, returns the one that lasts longest.
pub fn obstacle(blocks: [Block], span: Span, waits: Waits) -> Block? {
  claim (result is none) == not blocks.any(block => block.stops(span, waits))
  claim if result is some(found) {
    blocks.has(found) and found.stops(span, waits) and every block in blocks {
      if block.stops(span, waits) { block.until(waits) <= found.until(waits) }
    }
  }

  // A block that stops the sale ends after its first day. This copies none of the others.
  var longest: Int? = none, until: Int = span.first
  for at, block in blocks {
    invariant if longest is some(best) {
      blocks.get(best) is some(found) and found.stops(span, waits) and found.until(waits) == until
    } else {
      until == span.first
    }

    if block.until(waits) > until and block.from() <= span.last {
      (longest, until) = (at, block.until(waits))
    }
  }

  blocks[try longest]
}
