// Takes generated steps, and then compares the core's answers with the model's.
import ./advice { percents_for_saving }
import ./deadlines { Deadlines, deadlines }
import ./eligibility
import ./model { GameNumber, Market, Model, Move, Promotion, Target, horizon }
import ./offers
import ./planned_changes { PlannedChange }
import ./policy { Waits }
import ./seasons { Prospect }
import ./timeline
import ./views
import ./world { Few, Step, World, objection, rules_of }

const lookback = 5

fn World.check_prices(self, target: Target, market: Market) {
  product = @product(target)
  periods = timeline.timeline(product, market.name, lookback)
  for day in 0..horizon {
    offer = offers.offer(product, market.name, lookback, day)
    expect offer?.price == @model.price(target, market, day)
    if offer is some(found) {
      expect found.lowest_recent_price == @model.lowest(target, market, day, lookback)
    }

    covering = periods.filter(period => period.first <= day <= (period.last else day))
    expect covering.size <= 1 and covering.first()?.price == offer?.price
    if offer?.sale is not none { expect covering[0].offer == offer }
  }
}

fn World.check_windows(self, target: Target) {
  windows = eligibility.windows(@product(target), @policy(), @today)
  expect windows.map(window => window.first).is_sorted()
  for window in windows { expect windows.count(other => other.covers(window)) == 1 }
  for first in 0..horizon {
    for last in [first, first + 1, first + 2, first + 5] {
      is_shown = windows.any(window => window.first <= first and last <= window.last)
      expect is_shown == (first > @today and @with_promotion(target, first, last, 10).is_valid())
    }
  }
}

// The promotion that's booked for the season, or else one for the days that are left.
fn World.entry(self, target: Target, season: Span) -> Promotion {
  @model.booked_for(target, season.first, season.last)
    else @promotion(target, max(season.first, @today + 1), season.last, 10)
}

// Whether the model, in this state, has a promotion for the season or would accept one.
fn World.can_join(self, state: Model, target: Target, season: Span) -> Bool {
  if state.booked_for(target, season.first, season.last) is not none { return true }
  wanted = @promotion(target, max(season.first, @today + 1), season.last, 10)
  Model { ..state, promotions: state.promotions + [wanted] }.is_valid()
}

fn World.check_seasons(self, target: Target) {
  prospects = @prospects(target)
  expect prospects.map(prospect => copy prospect.id) == @to_come().map(((id, _)) => copy id)
  for prospect in prospects {
    season = prospect.season.span
    entry = @entry(target, season)
    expect prospect.span.first == entry.first and prospect.span.last == entry.last
    expect (prospect.standing is :booked)
      == (@model.booked_for(target, season.first, season.last) is not none)
    expect (prospect.standing is :locked_out(_)) == not @can_join(@model, target, season)
    if prospect.standing is :eligible {
      var product = @product(target)
      product.book(product.sale(prospect.span, 10, @policy()), @length_limit(), @today)
    }

    if prospect.standing is :locked_out(found) {
      expect @with_promotion(target, entry.first, entry.last, 10)
        .objections()
        .has(objection(found.game, prospect.span, found.block))
      told = @told_of(found.block, prospect.span)
      @check_advice(told.message, @model, found.game, prospect.span, found.block)
    } else {
      for game in target.games() {
        @check_deadlines(game, entry, own_deadlines(entry))
        @check_usable(game, entry, prospect.deadlines)
      }
    }

    own = own_deadlines(entry)
    expect prospect.deadlines == Deadlines {
      launch: @model.last_usable_day(target, :launch, own.launch),
      price_increase: @model.last_usable_day(target, :increase, own.price_increase),
      other_price_change: @model.last_usable_day(
        target, :other_price_change, own.other_price_change,
      ),
      discount_end: own.discount_end,
    }
  }
}

// Whether the core shows a saving once it has accepted this sale.
fn World.shows_saving(self, target: Target, span: Span, percent: Percent, market: Market) -> Bool {
  var product = @product(target)
  product.book(product.sale(span, percent, @policy()), @length_limit(), @today)
  offers.offer(product, market.name, lookback, span.last)?.saving is not none
}

fn World.check_percents(self, target: Target) {
  prospects = @prospects(target)
  for at, told in percents_for_saving(@product(target), prospects, _ => lookback) {
    Prospect { season, standing, span, .. } = prospects[at]
    entry = @entry(target, season.span)
    applies = entry.target == target and @can_join(@model, target, season.span)
    for market in Market.all {
      expect told.has(market.name)
        == (applies and @model.price(target, market, entry.first) is not none)
      least = told.get(market.name) else continue
      expect least == @model.least_percent(entry, market, lookback)
      if standing is not :eligible { continue }

      expect @shows_saving(target, span, least else 100, market) == (least is not none)
      if least is some(percent) and percent > 1 {
        expect not @shows_saving(target, span, percent - 1, market)
      }
    }
  }
}

// What the deadlines would be if there were no other promotion.
fn own_deadlines(entry: Promotion) -> Deadlines {
  model.Rules { launch, increase, discount } = entry.rules
  deadlines(entry.first, Waits {
    after_launch: launch,
    after_increase: increase,
    after_discount: discount,
  })
}

// Whether every promotion stands after a change on `day`, but for any that a later price, which it
// has turned into an increase, comes too soon before.
fn Model.stands_after(self, day: Int) -> Bool {
  @objections().all(found => found.event is :increase(_, later) and later > day)
}

// A change of each kind on the last day that's told leaves the entry and every other promotion
// standing.
fn World.check_usable(self, game: GameNumber, entry: Promotion, told: Deadlines) {
  var entered = copy @model
  entered.promotions.push_unique(entry)

  var delayed = copy entered
  delayed.launches[game] = told.launch
  expect delayed.stands_after(told.launch)

  for (day, amount) in [(told.price_increase, 9_999), (told.other_price_change, 1)] {
    if day <= 0 { continue }
    var repriced = copy entered
    repriced.prices[(game, "us", day)] = amount
    expect repriced.stands_after(day)
  }
}

// A change of each kind on its deadline leaves the promotion standing, and one that's a day later
// doesn't, unless the promotion is over by then.
fn World.check_deadlines(self, game: GameNumber, entry: Promotion, last: Deadlines) {
  launch = @model.launches[game]
  for late_by in [0, 1] {
    var delayed = copy @model
    delayed.launches[game] = last.launch + late_by
    expect delayed.objections_to(entry).is_empty() == (late_by == 0)

    end = last.discount_end + late_by
    expect @with_promotion(:game(game), end, end, 1).objections_to(entry).is_empty()
      == (late_by == 0)

    // These are above and below any amount that a step can set.
    for (deadline, amount) in [(last.price_increase, 9_999), (last.other_price_change, 1)] {
      day = deadline + late_by
      if day <= launch or @model.regular(game, :us, day - 1) is none { continue }
      var repriced = copy @model
      repriced.prices[(game, "us", day)] = amount
      expect repriced.objections_to(entry).is_empty() == (late_by == 0 or day > entry.last)
    }
  }
}

fn World.put_off(self, game: GameNumber, change: PlannedChange, day: Int) -> Model {
  var moved = copy @model
  if change.region is some(region) {
    moved.prices[(game, region, day)] =
      moved.prices.swap_remove((game, region, change.day)) else panic("it's planned")
  } else {
    moved.launches[game] = day
  }

  moved
}

fn World.has_price(self, game: GameNumber, change: PlannedChange, day: Int) -> Bool {
  change.region is some(region) and day > change.day and @model.prices.has((game, region, day))
}

// A planned change can be put off to any day through its last. On the next, it meets its limit.
fn World.check_last_day(self, game: GameNumber, change: PlannedChange) {
  for day in change.day..=(change.last_day?.day else horizon) {
    expect @put_off(game, change, day).is_valid() and not @has_price(game, change, day)
  }

  last = change.last_day else return
  expect last.day >= change.day
  expect match last.limit {
    :launch => change.region is not none and last.day == @model.launches[game]
    :next_price => @has_price(game, change, last.day + 1)
    // A price that's put off past a one-day sale doesn't invalidate it, but does change its price.
    :sale => not @put_off(game, change, last.day + 1).is_valid()
      or @has_price(game, change, last.day + 1)
      or (change.region is not none and @model.promotions.any(one => {
        one.target.games().has(game) and one.first == last.day and one.last == last.day
      }))
  }
}

fn move_of(change: PlannedChange) -> Move {
  match change.kind {
    :launch => :launch
    :price_increase => :increase
    :launch_price | :other_price_change => :other_price_change
  }
}

fn World.own_deadline(self, game: GameNumber, change: PlannedChange, season: Span) -> Int {
  entry = @entry(:game(game), season)
  entry.first - match move_of(change) {
    :launch => entry.rules.launch
    :increase => entry.rules.increase
    :other_price_change => 0
  }
}

// Through its last day for a season it costs none, and on that day it invalidates no promotion. On
// the next, it does one or the other.
fn World.check_next_season(self, game: GameNumber, change: PlannedChange) {
  at_stake = @to_come().filter(((_, season)) => change.day <= @entry(:game(game), season.span).last)
  is_launch_price = change.region is not none and change.day <= @model.launches[game]
  expect (change.next_season is none) == (is_launch_price or at_stake.is_empty())

  told = change.next_season else return
  for (_, season) in at_stake {
    if not @can_join(@model, :game(game), season.span) { continue }
    entry = @entry(:game(game), season.span)
    for day in change.day..=told.day {
      expect @put_off(game, change, day).objections_to(entry).is_empty()
    }
  }

  if told.day >= change.day { expect @put_off(game, change, told.day).is_valid() }

  // The season is chosen by its own deadline, before that's moved back.
  (id, named) = at_stake.min_by(((_, season)) => @own_deadline(game, change, season.span))
    else panic("one is at stake")
  var limit = @own_deadline(game, change, named.span)
  for day in reverse change.day..=limit {
    if @has_price(game, change, day) { limit = day - 1 }
  }

  expect told.id == id and told.day == @model.last_usable_day(:game(game), move_of(change), limit)
  if not @can_join(@model, :game(game), named.span) { return }

  entry = @entry(:game(game), named.span)
  expect told.day >= change.day
  expect not @put_off(game, change, told.day + 1).objections_to(entry).is_empty()
    or not @put_off(game, change, told.day + 1).is_valid()
    or told.day == entry.last
    or @has_price(game, change, told.day + 1)
}

fn World.check_planned_changes(self, game: GameNumber) {
  planned = planned_changes.planned_changes(@calendars[game], @prospects(:game(game)), @today)
  prices_to_come = @model.prices.count(((number, _, day), _) => number == game and day > @today)
  expect planned.count(change => change.region is not none) == prices_to_come
  expect planned.count(change => change.region is none)
    == if @model.launches[game] > @today { 1 } else { 0 }
  for change in planned {
    @check_last_day(game, change)
    @check_next_season(game, change)
  }
}

// Each sale shows the waits by which the model has been accepting and refusing changes.
fn World.check_waits(self, target: Target) {
  for sale in @product(target).sales() {
    shown = views.sale_view(sale, @today).waiting_periods
    expect rules_of(shown) == @model.running(target, sale.span.first)?.rules
  }
}

fn World.check(self) {
  for target in [Target.game(0), Target.game(1), Target.bundle] {
    for market in Market.all { @check_prices(target, market) }
    @check_waits(target)
    @check_windows(target)
    @check_seasons(target)
    @check_percents(target)
    if target is :game(game) { @check_planned_changes(game) }
  }
}

test "the core agrees with a day-by-day model" (steps: List<Step>) {
  set_time_limit(120s)
  var world = World()
  for step in steps { _ = world.take_step(step) }
  world.check()
}

// Few of the runs above have a plan that a season's waits matter to. Here three seasons have their
// own, and two of those touch. One more lies within a season, and another ends in one.
fn seasonal_world(own: [(Few, Few, Few); 3]) -> World {
  var world = World()
  world.waits = Waits { after_launch: 7, after_increase: 6, after_discount: 5 }
  world.seasons =
    [(6, 11), (12, 17), (20, 26), (14, 15), (18, 22)].map(((first, last)) => Span { first, last })
  for at, (launch, increase, discount) in own {
    _ = world.take_step(:set_season_waits(at, launch, increase, discount))
  }

  world
}

test "the core agrees with the model when most days are in a season" (
  own: [(Few, Few, Few); 3],
  steps: List<Step>,
) {
  set_time_limit(120s)
  var world = seasonal_world(own)
  for step in steps { _ = world.take_step(step) }
  world.check()
}

test "the core agrees with the model when a sale is extended after each step" (
  own: [(Few, Few, Few); 3]?,
  steps: List<(Step, Few, Few)>,
) {
  set_time_limit(120s)
  var world = if own is some(waits) { seasonal_world(waits) } else { World() }
  for (step, pick, more_days) in steps {
    _ = world.take_step(step)
    if world.extension(pick, more_days) is some(extension) { _ = world.take_step(extension) }
  }

  world.check()
}

test "whatever follows a withdrawal, the sale doesn't run past that night" (
  earlier: List<Step>,
  later: List<(Step, Few, Few)>,
) {
  set_time_limit(120s)
  var world = World()
  for step in earlier { _ = world.take_step(step) }
  for (step, pick, more_days) in later {
    _ = world.take_step(:next_day)
    if world.withdrawal(pick) is some(withdrawal) { expect world.take_step(withdrawal) is none }
    _ = world.take_step(step)
    if world.extension(pick, more_days) is some(extension) { _ = world.take_step(extension) }
    for one in world.model.promotions {
      night = one.withdrawn_on else continue
      expect offers.running_sale(world.product(one.target), night)?.span.last == night
    }
  }
}

// This doesn't rest on the model's idea of an extension. Each later step is taken in both worlds.
test "under one policy, extending a sale to come is as good as booking it at that length" (
  own: [(Few, Few, Few); 3],
  earlier: List<Step>,
  target: Target,
  later: List<Step>,
) {
  set_time_limit(120s)
  var world = seasonal_world(own)
  for step in earlier { _ = world.take_step(step) }
  for first in world.today + 1..=24 {
    var extended = copy world, booked = copy world
    if extended.take_step(:book(target, first, 0, 25)) is not none { continue }
    is_refused = extended.take_step(:extend(target, first, first + 3)) is not none
    expect is_refused == (booked.take_step(:book(target, first, 3, 25)) is not none)
    if is_refused { continue }
    for step in later {
      expect (extended.take_step(step) is none) == (booked.take_step(step) is none)
    }
  }
}
