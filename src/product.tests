// Takes generated steps in the service's core and in the model, and compares what they say.
import ./eligibility
import ./model { GameNumber, Market, Model, Objection, Promotion, Rules, Target, horizon }
import ./offers
import ./planned_changes
import ./prices { Amount, PriceChange }
import ./timeline

// Few values, so that steps often collide.
type Soon = Int where 0 <= it <= 24
type Few = Int where 0 <= it <= 3

type Step =
  | next_day
  | set_waits(launch: Few, increase: Few, discount: Few)
  | move_launch(GameNumber, Soon)
  | set_price(GameNumber, Market, Soon, level: Few)
  | cancel_price(GameNumber, Market, Soon)
  | book(Target, first: Soon, more_days: Few, Percent)
  | withdraw(Target, Soon)

const lookback = 5

type World { calendars: List<Calendar>, model: Model, waits: Waits, today: Day = 0 }

fn World.new() -> World {
  amounts = Map<Text, Amount>.of_pairs([("us", 999)])
  World {
    calendars: [Calendar(0, amounts, today: 0), Calendar(4, amounts, today: 0)],
    model: Model {
      launches: [0, 4],
      prices: Map.of_pairs([((0, "us", 0), 999), ((1, "us", 0), 999)]),
    },
    waits: Waits { after_launch: 1, after_increase: 3, after_discount: 2 },
  }
}

fn World.product(self, target: Target) -> Product {
  items =
    target.games().map(game => Item { id: "{game}", title: "Moss", calendar: @calendars[game] })
  Product { bundle: if target is :bundle { "pair" } else { none }, items }
}

// Returns none if the core accepted the change.
fn World.replan(edit self, target: Target, change: fn(edit Product) fails Refused) -> Refused? {
  var product = @product(target)
  change(edit product) catch refused { return refused }
  for at, game in target.games() { @calendars[game] = product.items[at].calendar }
  none
}

fn World.with_promotion(self, target: Target, first: Int, last: Int, percent: Int) -> Model {
  rules = Rules {
    launch: @waits.after_launch,
    increase: @waits.after_increase,
    discount: @waits.after_discount,
  }

  Model {
    ..@model,
    promotions: @model.promotions + [Promotion { target, first, last, percent, rules }],
  }
}

// The core's reason for refusing a step that came in time, in the model's terms.
fn objection(refused: Refused, step: Step) -> Objection {
  (sale, block) = match (refused.refusal, step) {
    (:blocked(block), :book(_, first, more_days, _)) =>
      (Span { first, last: first + more_days }, block)
    (:invalidates(sale, block), _) => (sale, block)
    else => panic("only a sale can stand in the way of a step that came in time")
  }

  (harmed, event): (Span, model.Event) = match block.cause {
    :past => panic("the step came in time")
    :launch(day) => (sale, :launch(day))
    :increase(region, day) => (sale, :increase(region, day))
    :price_change(region, day) => (sale, :price_change(region, day))
    :discount(other) => (sale, :discount(other.first, other.last))
    :later_sale(other) => (other, :discount(sale.first, sale.last))
  }

  game = refused.game.to_int() else panic("a game's id is its number")
  Objection { game, first: harmed.first, last: harmed.last, event }
}

fn World.take_step(edit self, step: Step) {
  (today, waits) = (@today, @waits)
  var next = copy @model
  (outcome, is_in_time): (Refused?, Bool) = match step {
    :next_day => {
      @today = min(today + 1, 24)
      (none, true)
    }
    :set_waits(after_launch, after_increase, after_discount) => {
      @waits = Waits { after_launch, after_increase, after_discount }
      (none, true)
    }
    :move_launch(game, day) => {
      next.launches[game] = day
      refused =
        @replan(:game(game), one => one.change_each(calendar => calendar.move_launch(day, today)))
      (refused, day > today and @model.launches[game] > today)
    }
    :set_price(game, market, day, level) => {
      change = PriceChange { day, amount: 333 + 333 * level }
      next.prices[(game, market.name, day)] = change.amount
      refused = @replan(
        :game(game),
        one => one.change_each(calendar => calendar.set_price(market.name, change, today)),
      )
      (refused, day > today)
    }
    :cancel_price(game, market, day) => {
      was_set = next.prices.swap_remove((game, market.name, day)) is not none
      refused = @replan(
        :game(game),
        one => one.change_each(calendar => calendar.cancel_price(market.name, day, today)),
      )
      (refused, was_set and day > today)
    }
    :book(target, first, more_days, percent) => {
      span = Span { first, last: first + more_days }
      next = @with_promotion(target, first, span.last, percent)
      (@replan(target, one => one.book(one.sale(span, percent, waits), today)), first > today)
    }
    :withdraw(target, first) => {
      found = next.promotions.find_where(
        one => one.target == target and one.first == first and one.last >= today
      )
      if found is some(at) {
        if first > today {
          _ = next.promotions.remove(at)
        } else {
          next.promotions[at].last = today
        }
      }

      (@replan(target, one => one.withdraw(first, today)), found is not none)
    }
  }

  expect (outcome is none) == (is_in_time and next.is_valid())
  match outcome {
    none => @model = next
    some(refused) => if is_in_time { expect next.objections().has(objection(refused, step)) }
  }
}

fn World.check_prices(self, target: Target, market: Market) {
  product = @product(target)
  periods = timeline.timeline(product, market.name, lookback)
  for day in 0..horizon {
    offer = offers.offer(product, market.name, lookback, day)
    expect offer?.price == @model.price(target, market, day)
    if offer is some(found) {
      expect found.lowest_recent_price == @model.lowest(target, market, day, lookback)
    }

    covering = periods.filter(period => period.first <= day <= (period.last else day))
    expect covering.size <= 1 and covering.first()?.price == offer?.price
    if offer?.sale is not none { expect covering[0].offer == offer }
  }
}

fn World.check_windows(self, target: Target) {
  windows = eligibility.windows(@product(target), @waits, @today)
  for first in 0..horizon {
    for last in [first, first + 2] {
      is_shown = windows.any(window => window.first <= first and last <= window.last)
      expect is_shown == (first > @today and @with_promotion(target, first, last, 10).is_valid())
    }
  }
}

// Each planned change can be put off to any day through its last.
fn World.check_last_days(self, game: GameNumber) {
  for change in planned_changes.planned_changes(@calendars[game], [], @today) {
    for day in change.day..=(change.last_day?.day else horizon) {
      var moved = copy @model
      if change.region is some(region) {
        moved.prices[(game, region, day)] =
          moved.prices.swap_remove((game, region, change.day)) else panic("it's planned")
      } else {
        moved.launches[game] = day
      }

      expect moved.is_valid()
    }

    expect (change.last_day?.day else horizon) >= change.day
  }
}

test "the core agrees with a day-by-day model" (steps: List<Step>) {
  set_time_limit(120s)
  var world = World()
  for step in steps { world.take_step(step) }

  for target in [Target.game(0), Target.game(1), Target.bundle] {
    for market in Market.all { world.check_prices(target, market) }
    world.check_windows(target)
    if target is :game(game) { world.check_last_days(game) }
  }
}
