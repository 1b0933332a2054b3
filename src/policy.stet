// What the store's staff decide.
import json { Json }
import ./days { Day, Span, final_day }

pub type RegionCode = Text where is_region_code(it), "must be 2 to 16 lower-case letters or hyphens"
pub type Currency = Text where is_currency(it), "must be 3 capital letters"
pub type LookbackDays = Int where 1 <= it <= 730

fn is_region_code(code: Str) -> Bool {
  2 <= code.size <= 16 and code.bytes.all(byte => byte is 'a'..='z' | '-')
}

fn is_currency(code: Str) -> Bool { code.size == 3 and code.bytes.all(byte => byte is 'A'..='Z') }

// A market with its own prices. A saving there is measured against the last `lookback_days`.
pub data Region { currency: Currency, lookback_days: LookbackDays }

pub type WaitDays = Int where 0 <= it <= 3_650

// How many whole days have to pass before a discount may begin. A launch or an increase happens as
// its day begins, and a discount lasts until its last day ends.
pub data Waits { after_launch: WaitDays, after_increase: WaitDays, after_discount: WaitDays }
pub Waits is Json

pub fn Waits.are_at_least(self, other: Waits) -> Bool {
  @after_launch >= other.after_launch
    and @after_increase >= other.after_increase
    and @after_discount >= other.after_discount
}

// The longer of each.
pub fn Waits.raised_to(self, other: Waits) -> Waits {
  Waits {
    after_launch: max(@after_launch, other.after_launch),
    after_increase: max(@after_increase, other.after_increase),
    after_discount: max(@after_discount, other.after_discount),
  }
}

// These apply until staff set others.
pub const first_waits = Waits { after_launch: 30, after_increase: 30, after_discount: 30 }

// The days of a season that has its own waits, and those waits.
pub data SeasonWaits { span: Span, waits: Waits }

// The store's waits, and those of each season that has its own. The seasons are in order, and share
// no day.
pub data WaitPolicy { store: Waits, seasons: List<SeasonWaits> = [] }
  where every at in 1..seasons.size { seasons[at - 1].span.last < seasons[at].span.first }

// The waits that a new sale on these days is accepted under. Within a season, they reach back at
// least to its first day, so it forgives only what came before it.
pub fn WaitPolicy.waits_for(self, span: Span) -> Waits {
  claim never panics
  claim terminates
  claim every season in @seasons {
    if season.span.covers(span) {
      are_shortened(result, @store, season.waits, season.span, span)
    }
  }

  claim result.after_launch <= @store.after_launch
    and result.after_increase <= @store.after_increase
    and result.after_discount <= @store.after_discount
  claim result == @store or any season in @seasons { season.span.covers(span) }

  at = @seasons.partition_point(season => season.span.last < span.first)
  SeasonWaits { span: days, waits: own } = @seasons.get(at) else return @store
  if not days.covers(span) { return @store }

  days_in = span.first - days.first
  Waits {
    after_launch: min(max(own.after_launch, days_in), @store.after_launch),
    after_increase: min(max(own.after_increase, days_in), @store.after_increase),
    after_discount: min(max(own.after_discount, days_in), @store.after_discount),
  }
}

// The latest last day that those waits are good for. It's the season's if they're shorter than the
// store's, which are good for any.
pub fn WaitPolicy.waits_good_through(self, span: Span) -> Day {
  claim never panics
  claim terminates
  claim if @waits_for(span) == @store {
    result == final_day
  } else {
    every season in @seasons {
      if season.span.covers(span) { result == season.span.last }
    }
  }

  if @waits_for(span) == @store { return final_day }
  @seasons[@seasons.partition_point(season => season.span.last < span.first)].span.last
}

// It's the season's, or the days by which the sale begins after the season does if that's more, but
// never more than the store's.
spec fn is_shortened(wait: Int, store: Int, own: Int, days_in: Int) -> Bool {
  wanted = if days_in > own { days_in } else { own }
  wait == if wanted > store { store } else { wanted }
}

// Whether these are the waits for a sale on the days of `span`, within a season that has its `own`.
pub spec fn are_shortened(
  waits: Waits,
  store: Waits,
  own: Waits,
  season: Span,
  span: Span,
) -> Bool {
  days_in = span.first - season.first
  is_shortened(waits.after_launch, store.after_launch, own.after_launch, days_in)
    and is_shortened(waits.after_increase, store.after_increase, own.after_increase, days_in)
    and is_shortened(waits.after_discount, store.after_discount, own.after_discount, days_in)
}

// Whether each is at least what that sale's would be.
pub spec fn are_enough(waits: Waits, store: Waits, own: Waits, season: Span, span: Span) -> Bool {
  days_in = span.first - season.first
  waits.after_launch >= min(max(own.after_launch, days_in), store.after_launch)
    and waits.after_increase >= min(max(own.after_increase, days_in), store.after_increase)
    and waits.after_discount >= min(max(own.after_discount, days_in), store.after_discount)
}

// How long a sale lasts, counting its first and last days.
pub type SaleDays = Int where 1 <= it <= 3_650

// A new sale may last `days`, or longer if it lies wholly within one of the `seasons`.
pub data LengthLimit { days: SaleDays, seasons: List<Span> }

pub fn LengthLimit.allows(self, span: Span) -> Bool {
  span.last - span.first + 1 <= @days
    or @seasons.any(season => season.first <= span.first and span.last <= season.last)
}

pub type SeasonName = Text where 1 <= it.size <= 200

// A store-wide sale, such as the summer's. A product takes part by having a sale on its dates. It
// may have `waits` of its own.
pub data Season { name: SeasonName, span: Span, waits: Waits? = none }

test "a season's shorter waits are good through its last day, and the store's for ever" {
  waits = Waits { after_launch: 7, after_increase: 7, after_discount: 7 }
  season = SeasonWaits { span: Span { first: 100, last: 140 }, waits }
  policy = WaitPolicy { store: first_waits, seasons: [season] }
  (first, last, good_through) =
    each((100, 104, 140), (129, 140, 140), (130, 140, final_day), (100, 141, final_day))
  expect policy.waits_good_through(Span { first, last }) == good_through
}
