// Every reason that a sale can't run is a stretch of time that it mustn't touch.
import ./days { Day, Span, final_day }
import ./policy { SeasonWaits, WaitPolicy, Waits }

pub type Cause =
  | past
  | launch(Day)
  | increase(region: Text, day: Day)
  | first_price(region: Text, day: Day)  // After the launch, it's waited for as an increase is.
  | price_change(region: Text, day: Day)  // A price can't change partway through a sale.
  | same_price(region: Text, day: Day)  // Nor can it be set again.
  | discount(span: Span, end_before: Int)  // A sale, its wait, and when earlier ones must end.
  | later_sale(Span)  // The days that an accepted sale needs to have free before it.

// The time from the start of `from` to the start of `until`. If they're the same, it's just that
// midnight, and a sale may run on either side of it.
pub data Block { from: Int, until: Int, cause: Cause } where from <= until and from <= final_day

pub fn Block.stops(self, span: Span) -> Bool { span.first < @until and @from <= span.last }

// The same for an accepted sale that's extended to these days. It may have begun, and it waits only
// for the discounts before it.
pub fn Block.stops_longer(self, span: Span) -> Bool {
  @stops(span) and match @cause {
    :past => false
    :discount(other, _) => other.first < span.first
    else => true
  }
}

// The day from which the wait after it is counted, if it has one.
pub fn Cause.wait_begins(self) -> Int? {
  match self {
    :launch(day) | :increase(_, day) | :first_price(_, day) => day
    :discount(span, _) => span.last + 1
    :past | :price_change(_, _) | :same_price(_, _) | :later_sale(_) => none
  }
}

// What `until` would be for a sale with these waits.
pub fn Block.until_under(self, waits: Waits) -> Int {
  match @cause {
    :launch(day) => day + waits.after_launch
    :increase(_, day) | :first_price(_, day) => day + waits.after_increase
    :discount(span, _) => span.last + 1 + waits.after_discount
    :past | :price_change(_, _) | :same_price(_, _) | :later_sale(_) => @until
  }
}

pub spec fn Block.stops_under(self, waits: Waits, span: Span) -> Bool {
  @from <= span.last and span.first < @until_under(waits)
}

// When a block that has the store's waits ends for the sales within a season. Their waits reach
// back to the season's first day, so only one that has begun by then is any shorter.
pub fn Block.until_in(self, season: SeasonWaits) -> Int {
  if @cause.wait_begins() is some(day) and day <= season.span.first {
    min(@until, @until_under(season.waits))
  } else {
    @until
  }
}

pub spec fn Block.stops_in(self, season: SeasonWaits, span: Span) -> Bool {
  @from <= span.last and span.first < @until_in(season)
}

// The first day on which any new sale has waited for the block's cause. It's when the store's wait
// ends, unless a season lets one begin sooner.
pub fn Block.first_chance(self, policy: WaitPolicy, today: Day) -> Int {
  claim every span: Span {
    if today < span.first < result { span.first < @until_under(policy.waits_for(span)) }
  }

  claim result <= @until_under(policy.store)
  claim if result < @until_under(policy.store) {
    Day.of(result) is some(day)
      and day > today
      and day >= @until_under(policy.waits_for(Span { first: day, last: day }))
  }

  usual = Block { ..self, until: @until_under(policy.store) }
  var soonest = usual.until
  for season in policy.seasons {
    day = max(usual.until_in(season), max(season.span.first, today + 1))
    if day <= season.span.last { soonest = min(soonest, day) }
  }

  soonest
}

// Of the blocks that stop a sale, returns the one that lasts longest.
pub fn obstacle(blocks: [Block], span: Span) -> Block? {
  claim (result is none) == not blocks.any(block => block.stops(span))
  claim if result is some(found) {
    blocks.has(found) and found.stops(span) and every block in blocks {
      if block.stops(span) { block.until <= found.until }
    }
  }

  blocks.filter(block => block.stops(span)).max_by(block => block.until)
}
