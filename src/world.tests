// Takes each step in both the service's core and the model, which have to agree on whether it's
// refused, and why.
import json
import time
import server/http
import ./blocks { Block }
import ./calendar { Calendar }
import ./consequences
import ./days { Day, Span, date_of }
import ./model { GameNumber, Holiday, Market, Model, Objection, Promotion, Rules, Target }
import ./policy { LengthLimit, SaleDays, Season, SeasonWaits, WaitPolicy, Waits }
import ./prices { Amount, PriceChange }
import ./product { Item, Product, Refused }
import ./refusals { Refusal }
import ./sales { Percent }
import ./seasons { Prospect }
import ./wording { Reason }

// Few values, so that steps often collide.
pub type Soon = Int where 0 <= it <= 24
pub type LastDay = Int where 0 <= it <= 30
pub type Few = Int where 0 <= it <= 3

pub type Step =
  | next_day
  | set_waits(launch: Few, increase: Few, discount: Few)
  | set_longest_sale(more_days: Few)
  | add_season(first: Soon, more_days: Few)
  | set_season_waits(season: Few, launch: Few, increase: Few, discount: Few)
  | remove_season_waits(season: Few)
  | move_launch(GameNumber, Soon)
  | set_price(GameNumber, Market, Soon, level: Few)
  | cancel_price(GameNumber, Market, Soon)
  | book(Target, first: Soon, more_days: Few, Percent)
  | withdraw(Target, Soon)
  | extend(Target, first: Soon, last: LastDay)

// The product that a developer's step changes.
fn Step.target(self) -> Target {
  match self {
    :move_launch(game, _) | :set_price(game, _, _, _) | :cancel_price(game, _, _) => :game(game)
    :book(target, _, _, _) | :withdraw(target, _) | :extend(target, _, _) => target
    else => panic("only a developer's step has one")
  }
}

// The price that a step sets. A game begins at the third level's.
pub fn amount_at(level: Few) -> Amount { 333 + 333 * level }

pub data World {
  calendars: List<Calendar>,
  model: Model,
  waits: Waits,
  longest_sale: SaleDays = 30,
  seasons: List<Span>,
  season_waits: Map<Int, Waits> = Map(),  // by position in `seasons`
  today: Day = 0,
}

pub fn World.new() -> World {
  amounts = Map<Text, Amount>.of_pairs([("us", 999)])
  World {
    calendars: [Calendar(0, amounts, today: 0), Calendar(4, amounts, today: 0)],
    model: Model {
      launches: [0, 4],
      prices: Map.of_pairs([((0, "us", 0), 999), ((1, "us", 0), 999)]),
    },
    waits: Waits { after_launch: 1, after_increase: 3, after_discount: 2 },
    seasons: [Span { first: 22, last: 26 }],
  }
}

pub fn World.product(self, target: Target) -> Product {
  items =
    target.games().map(game => Item { id: "{game}", title: "Moss", calendar: @calendars[game] })
  Product { bundle: if target is :bundle { "pair" } else { none }, items }
}

pub fn World.length_limit(self) -> LengthLimit {
  LengthLimit { days: @longest_sale, seasons: @seasons }
}

pub fn World.policy(self) -> WaitPolicy {
  own = @season_waits.map((at, waits) => SeasonWaits { span: @seasons[at], waits })
  WaitPolicy { store: @waits, seasons: own.sorted_by(season => season.span.first) }
}

pub fn rules_of(waits: Waits) -> Rules {
  Rules {
    launch: waits.after_launch,
    increase: waits.after_increase,
    discount: waits.after_discount,
  }
}

fn World.holiday(self, at: Int, waits: Waits) -> Holiday {
  Holiday { first: @seasons[at].first, last: @seasons[at].last, rules: rules_of(waits) }
}

// Returns none if the core accepted the change.
fn World.replan(edit self, target: Target, change: fn(edit Product) fails Refused) -> Refused? {
  var product = @product(target)
  change(edit product) catch refused { return refused }
  for at, game in target.games() { @calendars[game] = product.items[at].calendar }
  none
}

fn World.replan_game(
  edit self,
  game: GameNumber,
  change: fn(edit Calendar) fails Refusal,
) -> Refused? {
  @replan(:game(game), one => one.change_each(change))
}

pub fn World.promotion(self, target: Target, first: Int, last: Int, percent: Int) -> Promotion {
  holidays = @season_waits.map((at, waits) => @holiday(at, waits))
  rules = model.rules_for(first, last, rules_of(@waits), holidays)
  favor = if rules == rules_of(@waits) { none } else { model.holiday_of(first, last, holidays) }
  Promotion { target, first, last, percent, rules, favor }
}

pub fn World.with_promotion(self, target: Target, first: Int, last: Int, percent: Int) -> Model {
  Model { ..@model, promotions: @model.promotions + [@promotion(target, first, last, percent)] }
}

// What a block says about a sale of the game, in the model's terms.
pub fn objection(game_id: Str, sale: Span, block: Block) -> Objection {
  (harmed, event): (Span, model.Event) = match block {
    :past(_) => panic("the sale is still to come")
    :launch(day) => (sale, :launch(day))
    :increase(region, day) | :first_price(region, day) => (sale, :increase(region, day))
    :price_change(region, day) | :same_price(region, day) => (sale, :price_change(region, day))
    :discount(other, _) => (sale, :discount(other.first, other.last))
    :later_sale(other, _) => (other, :discount(sale.first, sale.last))
  }

  game = game_id.to_int() else panic("a game's id is its number")
  Objection { game, first: harmed.first, last: harmed.last, event }
}

// The core's reason for refusing a step that came in time: the game, the sale and what stops it.
fn reason(refused: Refused) -> (Text, Span, Block) {
  game = refused.game else panic("one game stands in the way")
  match refused.refusal {
    :blocked(sale, block) | :invalidates(sale, block) | :cannot_extend(sale, block) =>
      (game, sale.span, block)
    else => panic("only a sale can stand in the way of a step that came in time")
  }
}

pub fn World.reply(self, target: Target, refused: Refused) -> http.Response {
  wording.refused(refused, @product(target), @policy(), @today)
}

// What a new sale on these days is told of the block.
pub fn World.told_of(self, block: Block, sale: Span) -> Reason {
  wording.reason(block, consequences.for_new_sale(block, sale, @policy(), @today))
}

fn World.message(self, target: Target, refused: Refused) -> Text {
  body = @reply(target, refused).bytes() else panic("it isn't streamed")
  json.parse(body).at("message").text()
}

// The day whose date follows these words in a message.
fn day_after(words: Str, message: Str) -> Int? {
  (_, rest) = message.cut_text("{words} ")
  time.Date.parse((try rest).first_bytes(10))?.day_number()
}

const no_discount = "no discount may begin until"

// Tries the advice in a reason's message on the `plan`, which has all that it names.
pub fn World.check_advice(self, message: Str, plan: Model, game: Str, sale: Span, block: Block) {
  Objection { game: number, event, .. } = objection(game, sale, block)
  if day_after(no_discount, message) is some(until) {
    // That has to be so from the sale's own first day, or it could just have been shorter.
    for day in sale.first..=until {
      expect plan.holds_against(event, number, @promotion(:game(number), day, day, 1))
        == (day < until)
    }
  } else if day_after("end before", message) is some(day) {
    (:discount(later, _) | :later_sale(later, _)) = block else panic("it names a sale")
    expect later.first > sale.first
    expect message.contains("from {date_of(later.first)} through {date_of(later.last)}")
    other = plan.promotions.first_where(one => {
      one.first == later.first and one.target.games().has(number)
    }) else panic("it's booked")

    expect day == other.first - other.rules.discount
  } else if message.ends_with("partway through a sale") {
    expect event is :increase(_, day) | :price_change(_, day) and sale.first < day <= sale.last
  } else {
    until = day_after("wait would last until", message) else panic("it gives some advice")
    expect block.from() <= sale.first < until
  }
}

// What a new sale would be told in the place of this one, if the step were taken without it.
fn World.told_instead(self, step: Step, game: GameNumber, sale: Span) -> Text {
  var freed = copy self
  for one in @model.promotions {
    if one.first < sale.first or not one.target.games().has(game) { continue }
    expect freed.take_step(:withdraw(one.target, one.first)) is none
  }

  expect freed.take_step(step) is none
  (policy, limit) = (@policy(), LengthLimit { days: 3_650, seasons: [] })
  refused = freed.replan(:game(game), one => one.book(one.sale(sale, 1, policy), limit, @today))
  if refused is some(why) { freed.message(:game(game), why) } else { "accepted" }
}

// A step that would invalidate a sale speaks for every discount only if a new one is told the same.
fn World.check_harm(self, step: Step, refused: Refused) {
  :invalidates(sale, block) = refused.refusal else return
  message = @message(step.target(), refused)
  if day_after(no_discount, message) is some(day) {
    game = objection(refused.game else panic("it names one"), sale.span, block).game
    expect day_after(no_discount, @told_instead(step, game, sale.span)) == day
  } else if not message.ends_with("partway through a sale") {
    expect day_after("this sale's own wait would last until", message) == block.until(sale.waits)
  }
}

// Few generated steps hit on a sale's first day. This one tries to extend a sale that isn't over.
pub fn World.extension(self, pick: Few, more_days: Few) -> Step? {
  live = @model.promotions.filter(one => one.last >= @today)
  if live.is_empty() { return none }
  one = live[pick % live.size]
  :extend(one.target, try Soon.of(one.first), try LastDay.of(one.last + 1 + more_days))
}

// Likewise, this withdraws a sale that's running.
pub fn World.withdrawal(self, pick: Few) -> Step? {
  running = @model.promotions.filter(one => one.first <= @today <= one.last)
  if running.is_empty() { return none }
  one = running[pick % running.size]
  :withdraw(one.target, try Soon.of(one.first))
}

// Returns none if the step was accepted.
pub fn World.take_step(edit self, step: Step) -> Refused? {
  forecast = @forecast(step)
  outcome = @apply(step)
  @judge(step, forecast, outcome)
  if outcome is none and forecast is :plan(next) { @model = next }
  outcome
}

// What the model expects of a step.
type Forecast =
  | plan(Model)  // It's accepted exactly if this is valid.
  | refusal(Refusal)
  | passed_price(List<(Text, Int)>)  // A launch is refused for one of these, by region and day.
  | sale_has_begun
  | no_sale_to_edit

fn World.forecast(self, step: Step) -> Forecast {
  var next = copy @model
  match step {
    :next_day
      | :set_waits(_, _, _)
      | :set_longest_sale(_)
      | :add_season(_, _)
      | :set_season_waits(_, _, _, _)
      | :remove_season_waits(_) => {}
    :move_launch(game, day) => {
      if @model.launches[game] <= @today { return :refusal(:already_launched) }
      if day <= @today { return :refusal(:too_late(@today + 1)) }
      passed = @model.prices_passed(game, day)
      if not passed.is_empty() { return :passed_price(passed) }
      next.launches[game] = day
    }
    :set_price(game, market, day, level) => {
      if day <= @today { return :refusal(:too_late(@today + 1)) }
      next.prices[(game, market.name, day)] = amount_at(level)
    }
    :cancel_price(game, market, day) => {
      _ = next.prices.swap_remove((game, market.name, day)) else return :refusal(:no_such_price)
      if day <= @today { return :refusal(:too_late(@today + 1)) }
    }
    :book(target, first, more_days, percent) => {
      if @is_too_long(first, first + more_days) { return :refusal(:too_long(@longest_sale)) }
      if first <= @today { return :sale_has_begun }
      next = @with_promotion(target, first, first + more_days, percent)
    }
    :withdraw(target, first) => return @forecast_withdrawal(target, first)
    :extend(target, first, last) => return @forecast_extension(target, first, last)
  }

  :plan(next)
}

fn World.forecast_withdrawal(self, target: Target, first: Int) -> Forecast {
  at = @find_editable(target, first) else return :no_sale_to_edit
  var next = copy @model
  if first > @today {
    _ = next.promotions.remove(at)
  } else {
    next.promotions[at].last = @today
    next.promotions[at].withdrawn_on = @today
  }

  :plan(next)
}

fn World.forecast_extension(self, target: Target, first: Int, last: Int) -> Forecast {
  at = @find_editable(target, first) else return :no_sale_to_edit
  was = @model.promotions[at]
  if was.withdrawn_on is not none { return :refusal(:sale_withdrawn) }
  if last == was.last { return :plan(@model) }
  if last < was.last { return :refusal(:too_short(was.last)) }
  if @is_too_long(first, last) { return :refusal(:too_long(@longest_sale)) }

  var next = copy @model
  next.promotions[at] = was.extended_as(@promotion(target, first, last, was.percent))
  :plan(next)
}

fn World.is_too_long(self, first: Int, last: Int) -> Bool {
  dates = @seasons.map(season => (Int(season.first), Int(season.last)))
  model.is_too_long(first, last, @longest_sale, dates)
}

fn World.find_editable(self, target: Target, first: Int) -> Int? {
  @model.promotions.find_where(
    one => one.target == target and one.first == first and one.last >= @today
  )
}

// Changes the day or the policy, or gives the step to the core.
fn World.apply(edit self, step: Step) -> Refused? {
  (today, policy, limit) = (@today, @policy(), @length_limit())
  match step {
    :next_day => @today = min(today + 1, 24)
    :set_waits(after_launch, after_increase, after_discount) => @waits = Waits {
      after_launch,
      after_increase,
      after_discount,
    }
    :set_longest_sale(more_days) => @longest_sale = 1 + more_days
    :add_season(first, more_days) => @seasons.push(Span { first, last: first + more_days })
    :set_season_waits(season, after_launch, after_increase, after_discount) =>
      @set_season_waits(season, Waits { after_launch, after_increase, after_discount })
    :remove_season_waits(season) => _ = @season_waits.swap_remove(season % @seasons.size)
    :move_launch(game, day) => return @replan_game(game, one => one.move_launch(day, today))
    :set_price(game, market, day, level) => {
      change = PriceChange { day, amount: amount_at(level) }
      return @replan_game(game, one => one.set_price(market.name, change, today))
    }
    :cancel_price(game, market, day) =>
      return @replan_game(game, one => one.cancel_price(market.name, day, today))
    :book(target, first, more_days, percent) => {
      span = Span { first, last: first + more_days }
      return @replan(target, one => one.book(one.sale(span, percent, policy), limit, today))
    }
    :withdraw(target, first) => return @replan(target, one => one.withdraw(first, today))
    :extend(target, first, last) =>
      return @replan(target, one => one.extend(first, last, policy, limit, today))
  }

  none
}

// Does nothing if the season shares a day with another that has its own.
fn World.set_season_waits(edit self, season: Few, waits: Waits) {
  at = season % @seasons.size
  Span { first, last } = @seasons[at]
  if not @season_waits.any((i, own) => i != at and @holiday(i, own).meets(first, last)) {
    @season_waits[at] = waits
  }
}

// Every check that a step gets.
fn World.judge(self, step: Step, forecast: Forecast, outcome: Refused?) {
  refusal = outcome?.refusal
  match forecast {
    :plan(next) => {
      expect (outcome is none) == next.is_valid()
      if outcome is some(refused) { @check_reason(step, next, refused) }
    }
    :refusal(expected) => expect refusal == expected
    :passed_price(passed) =>
      expect refusal is some(:launch_passes_price(region, day)) and passed.has((region, day))
    :sale_has_begun => expect refusal is some(:blocked(_, _))
    :no_sale_to_edit => {
      expect refusal is some(:no_such_sale | :sale_is_over | :sale_is_a_bundles(_))
      if step is :extend(target, first, _) { expect outcome == @denied_extension(target, first) }
    }
  }

  if step is :book(_, first, more_days, _) and refusal is some(:blocked(asked, _)) {
    expect asked.span == Span { first, last: first + more_days }
  }
}

// The reason is one of the model's objections to the `plan`, and its message is true.
fn World.check_reason(self, step: Step, plan: Model, refused: Refused) {
  (game, sale, block) = reason(refused)
  expect plan.objections().has(objection(game, sale, block))
  @check_advice(@message(step.target(), refused), plan, game, sale, block)
  @check_harm(step, refused)
}

// A sale that can't be withdrawn can't be extended, for the same reason.
fn World.denied_extension(self, target: Target, first: Soon) -> Refused {
  var tried = copy self
  var denied = tried.apply(:withdraw(target, first)) else panic("it can't be withdrawn")
  if denied.refusal is :sale_is_a_bundles(_) { denied.refusal = :sale_is_a_bundles(:extend) }
  denied
}

// The seasons that aren't over, as `State.seasons_from` gives them.
pub fn World.to_come(self) -> List<(Text, Season)> {
  var found = List<(Text, Season)>()
  for at, span in @seasons {
    if span.last > @today { found.push(("{at}", Season { name: "Summer", span })) }
  }

  found.sorted_by(((_, season)) => season.span.first)
}

pub fn World.prospects(self, target: Target) -> List<Prospect> {
  seasons.prospects(@product(target), @to_come(), @policy(), @today)
}
