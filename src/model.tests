// A slow, plain model of the rules, which looks at one day at a time and calls none of the
// service's code. It has two games, their bundle and two regions.

pub const horizon = 40

pub type GameNumber = Int where 0 <= it <= 1
pub type Market = us | eu
pub type Target = game(GameNumber) | bundle

pub data Rules { launch: Int, increase: Int, discount: Int }

// It's held to its `rules`. If those are shorter than the store's, they're a holiday's `favor`.
pub data Promotion {
  target: Target,
  first: Int,
  last: Int,
  percent: Int,
  rules: Rules,
  favor: Holiday?,
  withdrawn_on: Int? = none,
}

pub data Model {
  launches: [Int; 2],
  prices: Map<(Int, Text, Int), Int>,  // by game, region and day
  promotions: List<Promotion> = [],
}

pub fn Target.games(self) -> List<Int> {
  match self {
    :game(number) => [number]
    :bundle => [0, 1]
  }
}

pub fn Model.regular(self, game: Int, market: Market, day: Int) -> Int? {
  if day < @launches[game] { return none }
  for earlier in reverse 0..=day {
    if @prices.get((game, market.name, earlier)) is some(amount) { return amount }
  }

  none
}

fn Model.rises_on(self, game: Int, market: Market, day: Int) -> Bool {
  day > @launches[game] and match (@regular(game, market, day - 1), @regular(game, market, day)) {
    (some(was), some(now)) => now > was
    (was, now) => was is none and now is not none
  }
}

// The game's prices that are dated after a new launch day, and no later than the old one.
pub fn Model.prices_passed(self, game: Int, launch: Int) -> List<(Text, Int)> {
  var passed = List<(Text, Int)>()
  for day in launch + 1..=@launches[game] {
    for market in Market.all {
      if @prices.has((game, market.name, day)) { passed.push((market.name, day)) }
    }
  }

  passed
}

// What a promotion is too close to.
pub type Event =
  | launch(day: Int)
  | increase(region: Text, day: Int)
  | price_change(region: Text, day: Int)
  | discount(first: Int, last: Int)

// A reason that the promotion from `first` through `last` can't run.
pub data Objection { game: Int, first: Int, last: Int, event: Event }

fn Model.events_against(self, at: Int, game: Int) -> List<Event> {
  Promotion { first, last, rules, .. } = @promotions[at]
  var events = List<Event>()
  if first < @launches[game] + rules.launch { events.push(:launch(@launches[game])) }
  for day in first - rules.increase + 1..=last {
    for market in Market.all {
      if @rises_on(game, market, day) {
        events.push(:increase(market.name, day))
      } else if day > first and @prices.has((game, market.name, day)) {
        events.push(:price_change(market.name, day))
      }
    }
  }

  for day in first - rules.discount..=last {
    for i, other in @promotions {
      if i != at and other.target.games().has(game) and other.first <= day <= other.last {
        events.push_unique(:discount(other.first, other.last))
      }
    }
  }

  events
}

fn Model.objections_at(self, at: Int) -> List<Objection> {
  Promotion { target, first, last, .. } = @promotions[at]
  target.games().flat_map(game => @events_against(at, game)
    .map(event => Objection { game, first, last, event }))
}

pub fn Model.objections(self) -> List<Objection> {
  var found = List<Objection>()
  for at in 0..@promotions.size { found.append(@objections_at(at)) }
  found
}

pub fn Model.is_valid(self) -> Bool { @objections().is_empty() }

// All that's against a promotion, which is added first unless it's already there.
pub fn Model.objections_to(self, promotion: Promotion) -> List<Objection> {
  var with_it = copy self
  with_it.promotions.push_unique(promotion)
  at = with_it.promotions.find(promotion) else panic("it has been added")
  with_it.objections_at(at)
}

// Whether this event, of this game's, would be against one more promotion.
pub fn Model.holds_against(self, event: Event, game: Int, promotion: Promotion) -> Bool {
  with_it = Model { ..self, promotions: @promotions + [promotion] }
  with_it.events_against(@promotions.size, game).has(event)
}

// The first promotion that gives the target a part in the season from `first` through `last`.
pub fn Model.booked_for(self, target: Target, first: Int, last: Int) -> Promotion? {
  for day in first..=last {
    for one in @promotions {
      counts = one.target == target or (target is :game(_) and one.target is :bundle)
      if counts and (one.first == day or (one.first <= first and last <= one.last)) { return one }
    }
  }

  none
}

// Whether a new promotion has more days than `longest`, and no one season has all of them.
pub fn is_too_long(first: Int, last: Int, longest: Int, seasons: [(Int, Int)]) -> Bool {
  var days = List<Int>()
  for day in first..=last { days.push(day) }
  days.size > longest and not seasons.any(((from, to)) => days.all(day => from <= day <= to))
}

// The days from `first` through `last`, and the `rules` that staff have given them.
pub data Holiday { first: Int, last: Int, rules: Rules }

pub fn Holiday.meets(self, first: Int, last: Int) -> Bool {
  for day in first..=last {
    if @first <= day <= @last { return true }
  }

  false
}

// Each is the holiday's, or the days by which the promotion begins after it does if that's more,
// but never more than the store's.
fn shorter(store: Int, own: Int, days_after: Int) -> Int {
  var wait = own
  if days_after > wait { wait = days_after }
  if wait > store { wait = store }
  wait
}

pub fn holiday_of(first: Int, last: Int, holidays: [Holiday]) -> Holiday? {
  holidays.first_where(one => one.meets(first, first) and one.meets(last, last))
}

// The rules for a new promotion from `first` through `last`.
pub fn rules_for(first: Int, last: Int, store: Rules, holidays: [Holiday]) -> Rules {
  holiday = holiday_of(first, last, holidays) else return store
  Rules {
    launch: shorter(store.launch, holiday.rules.launch, first - holiday.first),
    increase: shorter(store.increase, holiday.rules.increase, first - holiday.first),
    discount: shorter(store.discount, holiday.rules.discount, first - holiday.first),
  }
}

// The same promotion on the days of `fresh`, which is what a new one would be. A holiday's favor is
// no help to one that has a day outside it.
pub fn Promotion.extended_as(self, fresh: Promotion) -> Promotion {
  var longer = Promotion { ..self, last: fresh.last }
  if @favor is some(holiday) and not holiday.meets(fresh.last, fresh.last) {
    longer.favor = fresh.favor
    if fresh.rules.launch > @rules.launch { longer.rules.launch = fresh.rules.launch }
    if fresh.rules.increase > @rules.increase { longer.rules.increase = fresh.rules.increase }
    if fresh.rules.discount > @rules.discount { longer.rules.discount = fresh.rules.discount }
  }

  longer
}

pub type Move = launch | increase | other_price_change

fn Promotion.refuses(self, move: Move, day: Int) -> Bool {
  match move {
    :launch => day + @rules.launch > @first
    :increase => day + @rules.increase > @first and day <= @last
    :other_price_change => day > @first and day <= @last
  }
}

// Steps back from `limit` until no promotion of any of the target's games refuses the move.
pub fn Model.last_usable_day(self, target: Target, move: Move, limit: Int) -> Int {
  theirs = @promotions.filter(one => one.target.games().any(game => target.games().has(game)))
  var day = limit
  while theirs.any(one => one.refuses(move, day)) { day -= 1 }
  day
}

pub fn Model.running(self, target: Target, day: Int) -> Promotion? {
  @promotions.first_where(one => one.target == target and one.first <= day <= one.last)
}

pub fn Model.price(self, target: Target, market: Market, day: Int) -> Int? {
  full = match target {
    :game(number) => try @regular(number, market, day)
    :bundle => (try @price(:game(0), market, day)) + (try @price(:game(1), market, day))
  }

  full - (full * (@running(target, day)?.percent else 0)).ceil_div(100)
}

pub fn Model.lowest(self, target: Target, market: Market, day: Int, lookback: Int) -> Int? {
  start = @running(target, day)?.first else day
  var seen = List<Int>()
  for ago in 1..=lookback {
    if @price(target, market, start - ago) is some(price) { seen.push(price) }
  }

  seen.min()
}

// The least percentage at which the promotion would advertise a saving. It's added first unless
// it's already there.
pub fn Model.least_percent(self, promotion: Promotion, market: Market, lookback: Int) -> Int? {
  Promotion { target, first, .. } = promotion
  var tried = copy self
  tried.promotions.push_unique(promotion)
  at = tried.promotions.find(promotion) else panic("it has been added")
  lowest = try tried.lowest(target, market, first, lookback)
  for percent in 1..=100 {
    tried.promotions[at].percent = percent
    if (try tried.price(target, market, first)) < lowest { return percent }
  }

  none
}
