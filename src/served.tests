// Takes a World's steps through the server too, and compares each reply with the core's answer. The
// core is proved, so this looks for a route that gives it the wrong day, waits, seasons or lookback
// period, or that sends its answer wrongly.
import json
import time
import server/scenarios { Reply, TestClient, anonymous }
import ./advice { percents_for_saving }
import ./blocks { Block }
import ./days { Day, Span, final_day }
import ./eligibility { Obstacle, Obstacles }
import ./model { GameNumber, Market, Rules, Target }
import ./offers { Offer }
import ./planned_changes { planned_changes }
import ./policy { LookbackDays, Waits }
import ./seasons { Prospect }
import ./timeline { timeline }
import ./world { Step, World, amount_at, rules_of }

// A World's day 0 is the day that a scene begins.
pub fn date(day: Int) -> Text { "{time.Date.from_day_number(20_878 + day)}" }

expect date(0) == "2027-03-01"

fn date_json(day: Int?) -> Text {
  if day is some(known) { json.quote(date(known)) } else { "null" }
}

fn lookback(market: Market) -> LookbackDays {
  if market is :us { 5 } else { 2 }
}

pub type Served {
  pub readonly world: World,
  staff: TestClient,
  ann: TestClient,
  games: List<Text>,
  bundle: Text,
  season_ids: List<Text> = [],
}

// Gives the server what a new World has.
pub fn Served.new(staff: TestClient, ann: TestClient) -> Served {
  for market in Market.all {
    region = json.object()
      .put("currency", if market is :us { "USD" } else { "EUR" })
      .put("lookback_days", lookback(market))
    expect staff.put("/regions/{market.name}", region.finish()).status() == 200
  }

  world = World()
  games = world.calendars.map(calendar => {
    game = json.object()
      .put("title", "Moss")
      .put("launch_day", date(calendar.launch))
      .object("prices", json.object().put("us", 999))
    ann.post("/games", game.finish()).text_at("id")
  })

  bundle = ann.post("/bundles", json.object().put("title", "Pair").put("games", games).finish())
    .text_at("id")
  var served = Served { world, staff, ann, games, bundle }
  served.send_waits()
  served.send_season()
  served
}

fn Served.send_waits(self) {
  expect @staff.put("/waiting-periods", json.encode(@world.waits)).status() == 200
}

fn Served.send_longest_sale(self) {
  body = json.object().put("days", @world.longest_sale).finish()
  expect @staff.put("/longest-sale", body).status() == 200
}

fn dates(span: Span) -> json.Writer {
  json.object().put("first_day", date(span.first)).put("last_day", date(span.last))
}

// Sends the World's latest season.
fn Served.send_season(edit self) {
  body = dates(@world.seasons[@season_ids.size]).put("name", "Summer")
  @season_ids.push(@staff.post("/seasons", body.finish()).text_at("id"))
}

fn Served.waits_path(self, season: Int) -> Text {
  "/seasons/{@season_ids[season % @season_ids.size]}/waiting-periods"
}

pub fn Served.path(self, target: Target) -> Text {
  match target {
    :game(number) => "/games/{@games[number]}"
    :bundle => "/bundles/{@bundle}"
  }
}

// The game's price in "us" on this date, whether or not it's out by then.
pub fn Served.price_in_force(self, game: GameNumber, on: Str) -> Int {
  list = @world.calendars[game].prices.get("us") else panic("its first price can't be canceled")
  list.changes.last_where(change => date(change.day) <= on)?.amount else panic("it's after day 0")
}

// A World's ids are positions in these lists.
fn served_id(ids: [Text], id: Str) -> Text { ids[id.to_int() else panic("it's a position")] }

// The caller moves the clock after `next_day`.
pub fn Served.take_step(edit self, step: Step) {
  // The server only announces a season that's still to come.
  if step is :add_season(first, _) and first <= @world.today { return }

  before = copy @world
  outcome = @world.take_step(step)
  (target, reply): (Target, Reply) = match step {
    :next_day => return
    :set_waits(_, _, _) => return @send_waits()
    :set_longest_sale(_) => return @send_longest_sale()
    :add_season(_, _) => return @send_season()
    :set_season_waits(season, after_launch, after_increase, after_discount) => {
      waits = Waits { after_launch, after_increase, after_discount }
      is_set = @world.season_waits.has(season % @season_ids.size)
      expect @staff.put(@waits_path(season), json.encode(waits)).status()
        == if is_set { 200 } else { 409 }
      return
    }
    :remove_season_waits(season) => {
      expect @staff.delete(@waits_path(season)).status() == 204
      return
    }
    :move_launch(game, day) => {
      body = json.object().put("day", date(day)).finish()
      (:game(game), @ann.put("{@path(:game(game))}/launch", body))
    }
    :set_price(game, market, day, level) => {
      body = json.object().put("amount", amount_at(level)).finish()
      (:game(game), @ann.put("{@path(:game(game))}/prices/{market.name}/{date(day)}", body))
    }
    :cancel_price(game, market, day) =>
      (:game(game), @ann.delete("{@path(:game(game))}/prices/{market.name}/{date(day)}"))
    :book(target, first, more_days, percent) => {
      body = dates(Span { first, last: first + more_days }).put("percent", percent).finish()
      (target, @ann.post("{@path(target)}/sales", body))
    }
    :withdraw(target, first) => (target, @ann.delete("{@path(target)}/sales/{date(first)}"))
    :extend(target, first, last) => {
      body = json.object().put("last_day", date(last)).finish()
      (target, @ann.put("{@path(target)}/sales/{date(first)}", body))
    }
  }

  if outcome is some(refused) {
    expected = @world.reply(target, refused)
    expect reply.status() == expected.status
    expect reply.text_at("error")
      == json.parse(expected.bytes() else panic("it isn't streamed")).at("error").text()
    if refused.refusal is :blocked(sale, block) {
      @check_message(reply.text_at("message"), block, sale.span)
    }

    if refused.game is some(game) { expect reply.text_at("game") == served_id(@games, game) }
    return
  }

  to_come = @world.to_come()
  lost = seasons.lost(
    before.product(target),
    @world.product(target),
    to_come,
    @world.policy(),
    @world.today,
  )
  told =
    List.filled_by(reply.int_at("locked_out_of.size"), at => reply.text_at("locked_out_of.{at}.id"))
  expect told
    == to_come.filter(((id, _)) => lost.has(id)).map(((id, _)) => served_id(@season_ids, id))
}

// How a reason ends, for a wait that's counted from `since`. This tries a sale on each day in turn.
fn Served.wait_text(self, since: Int, wait: fn(Rules) -> Int) -> Text {
  var soonest = @world.today + 1
  while soonest - since < wait(@world.promotion(:bundle, soonest, soonest, 1).rules) {
    soonest += 1
  }

  usual = since + wait(rules_of(@world.waits))
  "no discount may begin until {date(soonest)}"
    + if soonest == usual {
      ""
    } else {
      ", and before {date(usual)} only one wholly within a season whose waits allow it"
    }
}

fn Served.check_obstacle(self, reply: Reply, path: Str, obstacle: Obstacle, sale: Span) {
  expect reply.text_at("{path}.game") == served_id(@games, obstacle.game)
  expect reply.text_at("{path}.cause") == @world.told_of(obstacle.block, sale).cause
  @check_message(reply.text_at("{path}.message"), obstacle.block, sale)
}

fn Served.check_message(self, message: Str, block: Block, sale: Span) {
  expect message.ends_with(match block {
    :past(_) => date(@world.today + 1)
    :launch(day) => @wait_text(day, rules => rules.launch)
    :increase(_, day) | :first_price(_, day) if day > sale.first => "partway through a sale"
    :increase(_, day) | :first_price(_, day) => @wait_text(day, rules => rules.increase)
    :discount(span, end_before) if span.first > sale.first => "must end before {date(end_before)}"
    :discount(span, _) => @wait_text(span.last + 1, rules => rules.discount)
    :later_sale(_, end_before) => date(end_before)
    :price_change(_, day) | :same_price(_, day) =>
      "{date(day)}, which can't be partway through a sale"
  })
}

fn Served.check_eligibility(self, target: Target) {
  (policy, today) = (@world.policy(), @world.today)
  (product, reply) = (@world.product(target), @ann.get("{@path(target)}/eligibility"))
  windows = eligibility.windows(product, policy, today)
  expect reply.int_at("longest_sale") == @world.longest_sale
  expect reply.int_at("windows.size") == windows.size
  for at, window in windows {
    expect reply.text_at("windows.{at}.first_day") == date(window.first)
    expect reply.json_at("windows.{at}.last_day")
      == date_json(if window.last == final_day { none } else { window.last })
  }

  eve: Day = windows[0].first - 1
  expect reply.text_at("next_eligible_day") == date(eve + 1)
  if eve == today {
    expect reply.json_at("waiting_for") == "null"
  } else {
    sale = Span { first: eve, last: eve }
    obstacle = Obstacles(product, policy, today).longest(sale)
    @check_obstacle(reply, "waiting_for", obstacle else panic("that day isn't in a window"), sale)
  }

  prospects = @world.prospects(target)
  percents = percents_for_saving(product, prospects, code => {
    lookback(Market.from_name(code) else panic("a World has no other region"))
  })

  expect reply.int_at("seasons.size") == prospects.size
  for at, Prospect { id, season, standing, span, deadlines, .. } in prospects {
    path = "seasons.{at}"
    expect reply.text_at("{path}.id") == served_id(@season_ids, id)
    expect reply.text_at("{path}.first_day") == date(season.span.first)
    expect reply.text_at("{path}.last_day") == date(season.span.last)
    expect (reply.text_at("{path}.status") == "booked") == (standing is :booked)
    expect (reply.text_at("{path}.status") == "eligible") == (standing is :eligible)
    if standing is :locked_out(obstacle) {
      @check_obstacle(reply, "{path}.locked_out_by", obstacle, span)
    }

    expect reply.json_at("{path}.percent_for_saving") == json.encode(percents[at])
    expect reply.json_at("{path}.last_day_for")
      == json.object()
        .put("launch", date(deadlines.launch))
        .put("price_increase", date(deadlines.price_increase))
        .put("other_price_change", date(deadlines.other_price_change))
        .put("discount_end", date(deadlines.discount_end))
        .finish()
    for (kind, last_day) in [
      ("price_increase", deadlines.price_increase),
      ("other_price_change", deadlines.other_price_change),
    ] {
      expect reply.json_at("{path}.enter_by.{kind}")
        == date_json(if last_day - 1 < today { none } else { last_day - 1 })
    }
  }
}

fn Served.check_planned_changes(self, game: GameNumber) {
  reply = @ann.get("{@path(:game(game))}/planned-changes")
  changes = planned_changes(@world.calendars[game], @world.prospects(:game(game)), @world.today)
  expect reply.int_at("changes.size") == changes.size
  for at, change in changes {
    path = "changes.{at}"
    expect reply.text_at("{path}.kind") == change.kind.name
    expect reply.json_at("{path}.region") == json.encode(change.region)
    expect reply.text_at("{path}.day") == date(change.day)
    expect reply.json_at("{path}.last_day") == date_json(change.last_day?.day)
    expect reply.json_at("{path}.limited_by")
      == json.encode(change.last_day.map(last => "{last.limit}"))
    expect reply.json_at("{path}.next_season") == match change.next_season {
      none => "null"
      some(season) => json.object()
        .put("id", served_id(@season_ids, season.id))
        .put("name", season.name)
        .put("last_day", date(season.day))
        .put("is_too_late", change.day > season.day)
        .finish()
    }
  }
}

fn Served.check_sales(self, target: Target) {
  reply = @ann.get(if target is :bundle { "{@path(target)}/sales" } else { @path(target) })
  promotions = @world.model.promotions.filter(one => one.target == target or one.target is :bundle)
  expect reply.int_at("sales.size") == promotions.size
  for at, one in promotions.sorted_by(one => one.first) {
    expect reply.text_at("sales.{at}.first_day") == date(one.first)
    expect reply.text_at("sales.{at}.last_day") == date(one.last)
    expect reply.int_at("sales.{at}.percent") == one.percent
    expect reply.int_at("sales.{at}.waiting_periods.after_launch") == one.rules.launch
    expect reply.int_at("sales.{at}.waiting_periods.after_increase") == one.rules.increase
    expect reply.int_at("sales.{at}.waiting_periods.after_discount") == one.rules.discount
    expect (reply.text_at("sales.{at}.status") == "upcoming") == (one.first > @world.today)
    expect (reply.text_at("sales.{at}.status") == "ended") == (one.last < @world.today)
  }
}

fn check_offer(reply: Reply, expected: Offer?) {
  offer = expected else {
    expect reply.status() == 404
    return
  }

  expect reply.int_at("price") == offer.price
  expect reply.json_at("lowest_recent_price") == json.encode(offer.lowest_recent_price)
  expect reply.json_at("sale_last_day") == date_json(offer.sale?.last)
  expect reply.json_at("saving") == json.encode(offer.saving)
}

fn Served.check_offers(self, target: Target, market: Market) {
  (product, path, today) = (@world.product(target), @path(target), @world.today)
  shown = anonymous().get("/store/{market.name}{path}")
  check_offer(shown, offers.offer(product, market.name, lookback(market), today))

  later: Day = today + 3
  preview = @ann.get("{path}/offers/{market.name}?day={date(later)}")
  check_offer(preview, offers.offer(product, market.name, lookback(market), later))
}

fn Served.check_timeline(self, game: GameNumber, market: Market) {
  reply = @ann.get("{@path(:game(game))}/timeline/{market.name}")
  periods = timeline(@world.product(:game(game)), market.name, lookback(market))
  expect reply.int_at("periods.size") == periods.size
  for at, period in periods {
    path = "periods.{at}"
    expect reply.text_at("{path}.first_day") == date(period.first)
    expect reply.json_at("{path}.last_day") == date_json(period.last)
    expect reply.int_at("{path}.price") == period.price
    expect reply.json_at("{path}.lowest_recent_price")
      == json.encode(period.offer?.lowest_recent_price)
    expect reply.json_at("{path}.saving") == json.encode(period.offer?.saving)
  }
}

// Compares all that the server says about each product today.
pub fn Served.check(self) {
  for target in [Target.game(0), Target.game(1), Target.bundle] {
    @check_eligibility(target)
    @check_sales(target)
    for market in Market.all { @check_offers(target, market) }
    if target is :game(game) {
      @check_planned_changes(game)
      for market in Market.all { @check_timeline(game, market) }
    }
  }
}
