// Takes each step in both the service's core and the model, which have to agree on whether it's
// refused, and why.
import json
import time
import server/http
import ./blocks { Block }
import ./calendar { Calendar, Percent }
import ./days { Day, Span, date_of }
import ./model { GameNumber, Holiday, Market, Model, Objection, Promotion, Rules, Target }
import ./policy { LengthLimit, SaleDays, Season, SeasonWaits, WaitPolicy, Waits }
import ./prices { Amount, PriceChange }
import ./product { Item, Product, Refused }
import ./seasons { Prospect }
import ./views

// Few values, so that steps often collide.
pub type Soon = Int where 0 <= it <= 24
pub type LastDay = Int where 0 <= it <= 30
pub type Few = Int where 0 <= it <= 3

pub type Step =
  | next_day
  | set_waits(launch: Few, increase: Few, discount: Few)
  | set_longest_sale(more_days: Few)
  | add_season(first: Soon, more_days: Few)
  | set_season_waits(season: Few, launch: Few, increase: Few, discount: Few)
  | remove_season_waits(season: Few)
  | move_launch(GameNumber, Soon)
  | set_price(GameNumber, Market, Soon, level: Few)
  | cancel_price(GameNumber, Market, Soon)
  | book(Target, first: Soon, more_days: Few, Percent)
  | withdraw(Target, Soon)
  | extend(Target, first: Soon, last: LastDay)

pub data World {
  calendars: List<Calendar>,
  model: Model,
  waits: Waits,
  longest_sale: SaleDays = 30,
  seasons: List<Span>,
  season_waits: Map<Int, Waits> = Map(),  // by position in `seasons`
  today: Day = 0,
}

pub fn World.new() -> World {
  amounts = Map<Text, Amount>.of_pairs([("us", 999)])
  World {
    calendars: [Calendar(0, amounts, today: 0), Calendar(4, amounts, today: 0)],
    model: Model {
      launches: [0, 4],
      prices: Map.of_pairs([((0, "us", 0), 999), ((1, "us", 0), 999)]),
    },
    waits: Waits { after_launch: 1, after_increase: 3, after_discount: 2 },
    seasons: [Span { first: 22, last: 26 }],
  }
}

pub fn World.product(self, target: Target) -> Product {
  items =
    target.games().map(game => Item { id: "{game}", title: "Moss", calendar: @calendars[game] })
  Product { bundle: if target is :bundle { "pair" } else { none }, items }
}

pub fn World.length_limit(self) -> LengthLimit {
  LengthLimit { days: @longest_sale, seasons: @seasons }
}

pub fn World.policy(self) -> WaitPolicy {
  own = @season_waits.map((at, waits) => SeasonWaits { span: @seasons[at], waits })
  WaitPolicy { store: @waits, seasons: own.sorted_by(season => season.span.first) }
}

pub fn rules_of(waits: Waits) -> Rules {
  Rules {
    launch: waits.after_launch,
    increase: waits.after_increase,
    discount: waits.after_discount,
  }
}

fn World.holiday(self, at: Int, waits: Waits) -> Holiday {
  Holiday { first: @seasons[at].first, last: @seasons[at].last, rules: rules_of(waits) }
}

// Returns none if the core accepted the change.
fn World.replan(edit self, target: Target, change: fn(edit Product) fails Refused) -> Refused? {
  var product = @product(target)
  change(edit product) catch refused { return refused }
  for at, game in target.games() { @calendars[game] = product.items[at].calendar }
  none
}

pub fn World.promotion(self, target: Target, first: Int, last: Int, percent: Int) -> Promotion {
  holidays = @season_waits.map((at, waits) => @holiday(at, waits))
  rules = model.rules_for(first, last, rules_of(@waits), holidays)
  favor = if rules == rules_of(@waits) { none } else { model.holiday_of(first, last, holidays) }
  Promotion { target, first, last, percent, rules, favor }
}

pub fn World.with_promotion(self, target: Target, first: Int, last: Int, percent: Int) -> Model {
  Model { ..@model, promotions: @model.promotions + [@promotion(target, first, last, percent)] }
}

// What a block says about a sale of the game, in the model's terms.
pub fn objection(game_id: Str, sale: Span, block: Block) -> Objection {
  (harmed, event): (Span, model.Event) = match block {
    :past(_) => panic("the sale is still to come")
    :launch(day) => (sale, :launch(day))
    :increase(region, day) | :first_price(region, day) => (sale, :increase(region, day))
    :price_change(region, day) | :same_price(region, day) => (sale, :price_change(region, day))
    :discount(other, _) => (sale, :discount(other.first, other.last))
    :later_sale(other, _) => (other, :discount(sale.first, sale.last))
  }

  game = game_id.to_int() else panic("a game's id is its number")
  Objection { game, first: harmed.first, last: harmed.last, event }
}

// The core's reason for refusing a step that came in time: the game, the sale and what stops it.
fn reason(refused: Refused) -> (Text, Span, Block) {
  game = refused.game else panic("one game stands in the way")
  match refused.refusal {
    :blocked(sale, block) | :invalidates(sale, block) | :cannot_extend(sale, block) =>
      (game, sale.span, block)
    else => panic("only a sale can stand in the way of a step that came in time")
  }
}

pub fn World.reply(self, refused: Refused) -> http.Response {
  both = @product(:bundle)
  views.refused(refused.refusal, @policy(), @today, both.blamed(refused))
}

fn World.message(self, refused: Refused) -> Text {
  json.parse(@reply(refused).bytes() else panic("it isn't streamed")).at("message").text()
}

// The day whose date follows these words in a message.
fn day_after(words: Str, message: Str) -> Int? {
  (_, rest) = message.cut_text("{words} ")
  time.Date.parse((try rest).first_bytes(10))?.day_number()
}

const no_discount = "no discount may begin until"

// Tries the advice in a reason's message on the `plan`, which has all that it names.
pub fn World.check_advice(self, message: Str, plan: Model, game: Str, sale: Span, block: Block) {
  Objection { game: number, event, .. } = objection(game, sale, block)
  if day_after(no_discount, message) is some(until) {
    // That has to be so from the sale's own first day, or it could just have been shorter.
    for day in sale.first..=until {
      expect plan.holds_against(event, number, @promotion(:game(number), day, day, 1))
        == (day < until)
    }
  } else if day_after("end before", message) is some(day) {
    (:discount(later, _) | :later_sale(later, _)) = block else panic("it names a sale")
    expect later.first > sale.first
    expect message.contains("from {date_of(later.first)} through {date_of(later.last)}")
    other = plan.promotions.first_where(one => {
      one.first == later.first and one.target.games().has(number)
    }) else panic("it's booked")

    expect day == other.first - other.rules.discount
  } else if message.ends_with("partway through a sale") {
    expect event is :increase(_, day) | :price_change(_, day) and sale.first < day <= sale.last
  } else {
    until = day_after("wait would last until", message) else panic("it gives some advice")
    expect block.from() <= sale.first < until
  }
}

// What a new sale would be told in the place of this one, if the step were taken without it.
fn World.told_instead(self, step: Step, game: GameNumber, sale: Span) -> Text {
  var freed = copy self
  for one in @model.promotions {
    if one.first < sale.first or not one.target.games().has(game) { continue }
    expect freed.take_step(:withdraw(one.target, one.first)) is none
  }

  expect freed.take_step(step) is none
  (policy, limit) = (@policy(), LengthLimit { days: 3_650, seasons: [] })
  refused = freed.replan(:game(game), one => one.book(one.sale(sale, 1, policy), limit, @today))
  if refused is some(why) { freed.message(why) } else { "accepted" }
}

// A step that would invalidate a sale speaks for every discount only if a new one is told the same.
fn World.check_harm(self, step: Step, refused: Refused) {
  :invalidates(sale, block) = refused.refusal else return
  message = @message(refused)
  if day_after(no_discount, message) is some(day) {
    game = objection(refused.game else panic("it names one"), sale.span, block).game
    expect day_after(no_discount, @told_instead(step, game, sale.span)) == day
  } else if not message.ends_with("partway through a sale") {
    expect day_after("this sale's own wait would last until", message) == block.until(sale.waits)
  }
}

fn World.is_too_long(self, first: Int, last: Int) -> Bool {
  dates = @seasons.map(season => (Int(season.first), Int(season.last)))
  model.is_too_long(first, last, @longest_sale, dates)
}

fn World.find_editable(self, target: Target, first: Int) -> Int? {
  @model.promotions.find_where(
    one => one.target == target and one.first == first and one.last >= @today
  )
}

// Few generated steps hit on a sale's first day. This one tries to extend a sale that isn't over.
pub fn World.extension(self, pick: Few, more_days: Few) -> Step? {
  live = @model.promotions.filter(one => one.last >= @today)
  if live.is_empty() { return none }
  one = live[pick % live.size]
  :extend(one.target, try Soon.of(one.first), try LastDay.of(one.last + 1 + more_days))
}

// Likewise, this withdraws a sale that's running.
pub fn World.withdrawal(self, pick: Few) -> Step? {
  running = @model.promotions.filter(one => one.first <= @today <= one.last)
  if running.is_empty() { return none }
  one = running[pick % running.size]
  :withdraw(one.target, try Soon.of(one.first))
}

// Returns none if the step was accepted.
pub fn World.take_step(edit self, step: Step) -> Refused? {
  today = @today
  var next = copy @model, is_too_long = false
  (outcome, is_in_time): (Refused?, Bool) = match step {
    :next_day => {
      @today = min(today + 1, 24)
      (none, true)
    }
    :set_waits(after_launch, after_increase, after_discount) => {
      @waits = Waits { after_launch, after_increase, after_discount }
      (none, true)
    }
    :set_longest_sale(more_days) => {
      @longest_sale = 1 + more_days
      (none, true)
    }
    :add_season(first, more_days) => {
      @seasons.push(Span { first, last: first + more_days })
      (none, true)
    }
    :set_season_waits(season, after_launch, after_increase, after_discount) => {
      at = season % @seasons.size
      Span { first, last } = @seasons[at]
      if not @season_waits.any((i, own) => i != at and @holiday(i, own).meets(first, last)) {
        @season_waits[at] = Waits { after_launch, after_increase, after_discount }
      }

      (none, true)
    }
    :remove_season_waits(season) => {
      _ = @season_waits.swap_remove(season % @seasons.size)
      (none, true)
    }
    :move_launch(game, day) => {
      next.launches[game] = day
      refused =
        @replan(:game(game), one => one.change_each(calendar => calendar.move_launch(day, today)))
      can_move = day > today and @model.launches[game] > today
      passed = @model.prices_passed(game, day)
      if can_move and not passed.is_empty() {
        expect refused?.refusal is some(:launch_price(region, on)) and passed.has((region, on))
        return refused
      }

      (refused, can_move)
    }
    :set_price(game, market, day, level) => {
      change = PriceChange { day, amount: 333 + 333 * level }
      next.prices[(game, market.name, day)] = change.amount
      refused = @replan(
        :game(game),
        one => one.change_each(calendar => calendar.set_price(market.name, change, today)),
      )
      (refused, day > today)
    }
    :cancel_price(game, market, day) => {
      was_set = next.prices.swap_remove((game, market.name, day)) is not none
      refused = @replan(
        :game(game),
        one => one.change_each(calendar => calendar.cancel_price(market.name, day, today)),
      )
      (refused, was_set and day > today)
    }
    :book(target, first, more_days, percent) => {
      span = Span { first, last: first + more_days }
      next = @with_promotion(target, first, span.last, percent)
      is_too_long = @is_too_long(first, span.last)
      (policy, limit) = (@policy(), @length_limit())
      refused = @replan(target, one => one.book(one.sale(span, percent, policy), limit, today))
      if refused?.refusal is some(:blocked(asked, _)) { expect asked.span == span }
      (refused, first > today)
    }
    :withdraw(target, first) => {
      found = @find_editable(target, first)
      if found is some(at) {
        if first > today {
          _ = next.promotions.remove(at)
        } else {
          next.promotions[at].last = today
          next.promotions[at].withdrawn_on = today
        }
      }

      (@replan(target, one => one.withdraw(first, today)), found is not none)
    }
    :extend(target, first, last) => {
      (policy, limit) = (@policy(), @length_limit())
      refused = @replan(target, one => one.extend(first, last, policy, limit, today))
      at = @find_editable(target, first) else {
        var denied =
          @replan(target, one => one.withdraw(first, today)) else panic("it can't be edited")
        if denied.refusal is :sale_is_a_bundles(_) { denied.refusal = :sale_is_a_bundles(:extend) }
        expect refused == denied
        return refused
      }

      was = @model.promotions[at]
      expect (refused?.refusal is some(:sale_withdrawn)) == (was.withdrawn_on is not none)
      if was.withdrawn_on is not none { return refused }

      expect (refused?.refusal == :too_short(was.last)) == (last < was.last)
      if last > was.last {
        next.promotions[at] = was.extended_as(@promotion(target, first, last, was.percent))
        is_too_long = @is_too_long(first, last)
        expect (refused?.refusal is some(:too_long(_))) == is_too_long
      }

      (refused, last >= was.last)
    }
  }

  expect (outcome is none) == (is_in_time and not is_too_long and next.is_valid())
  match outcome {
    none => @model = next
    some(Refused { refusal: :too_long(days), .. }) => expect is_too_long and days == @longest_sale
    some(refused) => if is_in_time {
      (game, sale, block) = reason(refused)
      expect next.objections().has(objection(game, sale, block))
      @check_advice(@message(refused), next, game, sale, block)
      @check_harm(step, refused)
    }
  }

  outcome
}

// The seasons that aren't over, as `State.seasons_from` gives them.
pub fn World.to_come(self) -> List<(Text, Season)> {
  var found = List<(Text, Season)>()
  for at, span in @seasons {
    if span.last > @today { found.push(("{at}", Season { name: "Summer", span })) }
  }

  found.sorted_by(((_, season)) => season.span.first)
}

pub fn World.prospects(self, target: Target) -> List<Prospect> {
  seasons.prospects(@product(target), @to_come(), @policy(), @today)
}
