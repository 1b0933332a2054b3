// An accepted discount, and what it becomes when it's extended.
import ./days { Day, Span }
import ./history { is_extension }
import ./policy { WaitPolicy, Waits }

pub type Percent = Int where 1 <= it <= 100

// A discount in every region. It keeps the `waits` that it was booked or extended under, so a new
// policy can't invalidate it. If it has a `bundle`, the discount is on that, and not on the game
// alone.
pub data Sale {
  span: Span,
  percent: Percent,
  waits: Waits,
  bundle: Text? = none,

  // The latest last day that its `waits` are known to be good for, whatever becomes of the season
  // that gave them. It's 0 in a sale that was saved before this was recorded.
  good_through: Day = 0,

  // Nothing sets or reads this. An earlier release saved it, and couldn't start on data that had
  // dropped it.
  booked_waits: Waits? = none,

  // Whether it was withdrawn while it ran. One that's withdrawn sooner is dropped.
  is_withdrawn: Bool = false,
}

// Whether it has the store's waits, or else one season that has its own has all of its days, and
// all that its waits are good for.
pub spec fn Sale.is_fair_under(self, policy: WaitPolicy) -> Bool {
  @waits.are_at_least(policy.store) or any season in policy.seasons {
    season.span.covers(@span) and @good_through <= season.span.last
  }
}

// The same sale with a later last day. A season's waits mustn't help it outside that season, so
// past the days that its own are good for, it also has to wait as long as a new sale would.
pub fn Sale.extended_to(self, last: Day, policy: WaitPolicy) -> Sale {
  require last > @span.last, not @is_withdrawn
  claim result.span.last == last and is_extension(self, result, today: @span.last)
  claim last > @good_through or result.waits == @waits

  // The harm: however often it's extended, no season's waits help it on a day outside that season.
  claim every earlier: WaitPolicy {
    if @is_fair_under(earlier) {
      result.is_fair_under(earlier) or result.is_fair_under(policy)
    }
  }

  span = Span { first: @span.first, last }
  if last <= @good_through { return Sale { ..self, span } }
  Sale {
    ..self,
    span,
    waits: @waits.raised_to(policy.waits_for(span)),
    good_through: policy.waits_good_through(span),
  }
}
