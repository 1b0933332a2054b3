// The helpers that the tests in scenes/ share. Those run the real server on a simulated network,
// disk and clock, and have a file for each subject.
import json
import tasks
import time
import server/scenarios { Reply, TestClient, anonymous, as_user, kill, move_clock, start }

// ---- A store to test ----

// The day on which each scene begins.
pub const today = "2027-03-01"

// Runs a scene in a store whose only region is "us", and whose waits are all 30.
pub fn with_store(scene: fn()) {
  scenarios.run(main, settings: ["ADMIN_NAME=staff", "ADMIN_PASSWORD=staff password"], () => {
    set_region("us", "USD", lookback_days: 30)
    scene()
  })
}

// The same, with "eu" too.
pub fn with_two_regions(scene: fn()) {
  with_store(() => {
    set_region("eu", "EUR", lookback_days: 60)
    scene()
  })
}

// Runs a scene in a store whose only season is Summer, and whose wait after a discount is 14.
pub fn with_summer(scene: fn()) {
  with_store(() => {
    set_waits(launch: 30, increase: 30, discount: 14)
    add_season("Summer", all_summer)
    scene()
  })
}

pub const winter_waits = waits_json(launch: 7, increase: 20, discount: 0)

// Runs a scene in a store whose waits are all 30. Its seasons are Autumn, from 23 to 30 November
// 2040, and Winter, from 16 to 30 December, which has its own waits.
pub fn with_winter(scene: fn()) {
  with_store(() => {
    add_season("Autumn", all_autumn)
    add_season("Winter", all_winter)
    expect log_in("staff").put(waits_of("Winter"), winter_waits).body == winter_waits
    scene()
  })
}

pub fn add_weekend_and_new_year() {
  add_season("Weekend", ("2040-12-20", "2040-12-22"))
  add_season("New Year", ("2040-12-30", "2041-01-05"))
}

// Kills the server, and starts it again on the same disk.
pub fn crash() {
  kill()
  start([])
}

// Moves the clock forward to midnight UTC on this date, or that long before it.
pub fn go_to(date: Str, early_by: Duration = 0s) {
  midnight = (time.Date.parse(date) else panic("that's a date")).start_of_day()
  move_clock(midnight - early_by - Clock.now() + 1ms)  // A move is rounded down to milliseconds.
}

pub fn sign_up(name: Str) -> TestClient {
  as_user(name).with_login(anonymous().post("/join", "name={name}&password={name}+password", :form))
}

pub fn log_in(name: Str) -> TestClient {
  as_user(name)
    .with_login(anonymous().post("/login", "name={name}&password={name}+password", :form))
}

// ---- Sample values ----

// A first day and a last.
pub type Dates = (Str, Str)

pub const march = "2040-03-01"
pub const march_sale = ("2040-03-01", "2040-03-07")
pub const all_summer = ("2040-06-24", "2040-07-08")
pub const all_autumn = ("2040-11-23", "2040-11-30")
pub const all_winter = ("2040-12-16", "2040-12-30")
pub const us_only: [(Str, Int)] = [("us", 2_000)]
pub const us_and_eu: [(Str, Int)] = [("us", 2_000), ("eu", 1_800)]

pub fn dates_json(dates: Dates) -> json.Writer {
  json.object().put("first_day", dates.0).put("last_day", dates.1)
}

// ---- What staff do ----

pub fn region_json(currency: Str, lookback_days: Int) -> Text {
  json.object().put("currency", currency).put("lookback_days", lookback_days).finish()
}

pub fn set_region(code: Str, currency: Str, lookback_days: Int) {
  expect accepted(log_in("staff").put("/regions/{code}", region_json(currency, lookback_days)))
}

pub fn waits_json(launch: Int, increase: Int, discount: Int) -> Text {
  json.object()
    .put("after_launch", launch)
    .put("after_increase", increase)
    .put("after_discount", discount)
    .finish()
}

pub fn set_waits(launch: Int, increase: Int, discount: Int) {
  expect accepted(log_in("staff").put("/waiting-periods", waits_json(launch, increase, discount)))
}

pub fn set_longest_sale(client: TestClient, days: Int) -> Reply {
  client.put("/longest-sale", json.object().put("days", days).finish())
}

pub fn post_season(client: TestClient, name: Str, dates: Dates) -> Reply {
  client.post("/seasons", dates_json(dates).put("name", name).finish())
}

pub fn add_season(name: Str, dates: Dates) {
  expect post_season(log_in("staff"), name, dates).status() == 201
}

// The path of a season that isn't over.
pub fn season_path(name: Str) -> Text {
  listed = anonymous().get("/seasons")
  for at in 0..listed.int_at("seasons.size") {
    if listed.text_at("seasons.{at}.name") == name {
      return "/seasons/{listed.text_at("seasons.{at}.id")}"
    }
  }

  panic("the season is listed")
}

pub fn waits_of(season: Str) -> Text { "{season_path(season)}/waiting-periods" }

// ---- What a developer does ----

pub fn post_game(
  developer: TestClient,
  launch_day: Str,
  prices: [(Str, Int)] = us_only,
  title: Str = "Moss",
) -> Reply {
  var amounts = json.object()
  for (region, amount) in prices { amounts = amounts.put(region, amount) }
  game = json.object().put("title", title).put("launch_day", launch_day).object("prices", amounts)
  developer.post("/games", game.finish())
}

// Adds a game that has these sales, and returns its path.
pub fn add_game(
  developer: TestClient,
  sales: [Dates] = [],
  launch_day: Str = "2040-01-10",
  prices: [(Str, Int)] = us_only,
  title: Str = "Moss",
) -> Text {
  path = "/games/{post_game(developer, launch_day, prices, title).text_at("id")}"
  for dates in sales { expect accepted(book(developer, path, dates)) }
  path
}

// The `games` are paths.
pub fn post_bundle(developer: TestClient, games: [Text], title: Str = "Plants") -> Reply {
  ids: List<Text> = games.map(path => copy path.trim_prefix("/games/"))
  developer.post("/bundles", json.object().put("title", title).put("games", ids).finish())
}

// Adds a bundle that has these sales, and returns its path.
pub fn add_bundle(
  developer: TestClient,
  games: [Text],
  sales: [Dates] = [],
  title: Str = "Plants",
) -> Text {
  path = "/bundles/{post_bundle(developer, games, title).text_at("id")}"
  for dates in sales { expect accepted(book(developer, path, dates)) }
  path
}

pub fn launch_on(developer: TestClient, game: Str, date: Str) -> Reply {
  developer.put("{game}/launch", json.object().put("day", date).finish())
}

pub fn set_price(developer: TestClient, game: Str, region: Str, date: Str, amount: Int) -> Reply {
  developer.put("{game}/prices/{region}/{date}", json.object().put("amount", amount).finish())
}

pub fn book(developer: TestClient, product: Str, dates: Dates, percent: Int = 25) -> Reply {
  developer.post("{product}/sales", dates_json(dates).put("percent", percent).finish())
}

pub fn extend(developer: TestClient, product: Str, first_day: Str, last_day: Str) -> Reply {
  developer.put("{product}/sales/{first_day}", json.object().put("last_day", last_day).finish())
}

// ---- Reading replies ----

pub fn accepted(reply: Reply) -> Bool { reply.status() == 200 }

// The code with which a request was refused.
pub fn refusal(reply: Reply) -> Text {
  expect reply.status() == 409
  reply.text_at("error")
}

// The cause and the message of a refusal that names this game.
pub fn not_eligible(reply: Reply, game: Str) -> Text {
  expect refusal(reply) == "not_eligible" and "/games/{reply.text_at("game")}" == game
  "{reply.text_at("cause")}: {reply.text_at("message")}"
}

pub fn only_window(developer: TestClient, game: Str) -> Text {
  reply = developer.get("{game}/eligibility")
  expect reply.int_at("windows.size") == 1
  reply.text_at("windows.0.first_day")
}

// A season's last days for a launch, an increase, another change of price and a discount.
pub fn last_days(developer: TestClient, product: Str, season: Int = 0) -> Text {
  reply = developer.get("{product}/eligibility")
  ["launch", "price_increase", "other_price_change", "discount_end"]
    .map(kind => reply.text_at("seasons.{season}.last_day_for.{kind}"))
    .join(" ")
}

test "a refusal doesn't say that a price changes or rises when it doesn't" with scenarios {
  with_store(() => {
    ann = sign_up("ann")
    moss = add_game(ann)

    // The increase is brought forward, but its first date hasn't been canceled.
    for date in ["2040-07-01", "2040-05-25"] {
      expect accepted(set_price(ann, moss, "us", date, 2_500))
    }

    repeated = book(ann, moss, all_summer)
    expect repeated.text_at("cause") == "price_change"
    expect repeated.text_at("message")
      == "the same price in us is set again on 2040-07-01, which can't be partway through a sale"
    expect accepted(ann.delete("{moss}/prices/us/2040-07-01"))

    set_region("jp", "JPY", lookback_days: 7)
    expect accepted(set_price(ann, moss, "jp", "2040-06-01", 300))
    first = book(ann, moss, all_summer)
    expect first.text_at("cause") == "price_increase"
    expect first.text_at("message")
      == "the first price in jp, on 2040-06-01, counts as an increase, "
        + "so no discount may begin until 2040-07-01"
  })
}

test "a developer is told the eligible dates, and what they're waiting for" with scenarios {
  with_store(() => {
    ann = sign_up("ann")
    (moss, fern) = (add_game(ann, launch_day: today), add_game(ann, launch_day: today))
    bundle = add_bundle(ann, [moss, fern])
    expect accepted(set_price(ann, fern, "us", "2027-03-10", 2_500))
    expect accepted(book(ann, moss, ("2027-06-24", "2027-07-08")))
    expect ann.get("{moss}/eligibility").text_at("next_eligible_day") == "2027-03-31"

    reply = ann.get("{bundle}/eligibility")
    expect reply.text_at("waiting_for.cause") == "price_increase"
    expect reply.json_at("windows")
      == `[{"first_day":"2027-04-09","last_day":"2027-05-24"},`
        + `{"first_day":"2027-08-08","last_day":null}]`

    go_to("2027-04-08")
    expect log_in("ann").get("{bundle}/eligibility").json_at("waiting_for") == "null"
  })
}

test "a developer is told the last days before a season, and why they're locked out"
    with scenarios {
  with_store(() => {
    ann = sign_up("ann")
    moss = add_game(ann)
    set_waits(launch: 30, increase: 20, discount: 10)
    add_season("Summer", all_summer)
    expect ann.get("{moss}/eligibility").json_at("seasons.0.last_day_for")
      == `{"launch":"2040-05-25","price_increase":"2040-06-04",`
        + `"other_price_change":"2040-06-24","discount_end":"2040-06-13"}`

    expect accepted(set_price(ann, moss, "us", "2040-06-05", 2_500))
    expect ann.get("{moss}/eligibility").text_at("seasons.0.locked_out_by.cause")
      == "price_increase"

    expect accepted(set_price(ann, moss, "us", "2040-06-04", 2_500))
    expect ann.get("{moss}/eligibility").text_at("seasons.0.status") == "eligible"
    expect accepted(book(ann, moss, all_summer))
    expect ann.get("{moss}/eligibility").text_at("seasons.0.status") == "booked"
  })
}

test "a change says which seasons it has just cost" with scenarios {
  with_two_regions(() => {
    ann = sign_up("ann")
    (moss, fern) = (add_game(ann, prices: us_and_eu), add_game(ann))
    bundle = add_bundle(ann, [moss, fern])
    summer = post_season(log_in("staff"), "Summer", all_summer).text_at("id")
    expect set_price(ann, fern, "us", "2040-05-25", 2_500).json_at("locked_out_of") == "[]"
    expect set_price(ann, moss, "us", "2040-06-23", 2_500).text_at("locked_out_of.0.id") == summer
    expect set_price(ann, moss, "eu", "2040-06-23", 2_500).json_at("locked_out_of") == "[]"

    // Only one of the bundle's games had the season left to lose.
    expect accepted(ann.delete("{fern}/prices/us/2040-05-25"))
    expect book(ann, bundle, ("2040-05-30", "2040-06-01")).text_at("locked_out_of.0.name")
      == "Summer"
  })
}

test "a planned increase has a last day for the next sale, and one for the next season"
    with scenarios {
  with_store(() => {
    ann = sign_up("ann")
    moss = add_game(ann, launch_day: today)
    add_season("Summer", all_summer)
    expect accepted(book(ann, moss, ("2040-10-01", "2040-10-07")))
    expect accepted(set_price(ann, moss, "us", "2040-05-26", 2_500))

    reply = ann.get("{moss}/planned-changes")
    expect reply.int_at("changes.size") == 1 and reply.text_at("changes.0.kind") == "price_increase"
    expect reply.text_at("changes.0.last_day") == "2040-09-01"
    expect reply.text_at("changes.0.next_season.last_day") == "2040-05-25"
    expect reply.json_at("changes.0.next_season.is_too_late") == "true"

    // It's put off by setting the same price later, and then canceling the first.
    expect accepted(set_price(ann, moss, "us", "2040-09-01", 2_500))
    expect accepted(ann.delete("{moss}/prices/us/2040-05-26"))
    expect accepted(set_price(ann, moss, "us", "2040-09-02", 2_500))
    expect refusal(ann.delete("{moss}/prices/us/2040-09-01")) == "invalidates_sale"
  })
}

const may_sale = ("2040-05-20", "2040-05-30")
const april_sale = ("2040-04-10", "2040-04-25")

test "a season's last day for an increase isn't one that an earlier sale refuses" with scenarios {
  with_summer(() => {
    ann = sign_up("ann")
    moss = add_game(ann, [may_sale])
    expect last_days(ann, moss) == "2040-04-20 2040-04-20 2040-06-24 2040-06-09"
    expect ann.get("{moss}/eligibility").json_at("seasons.0.enter_by")
      == `{"price_increase":"2040-04-19","other_price_change":"2040-06-23"}`
    expect refusal(set_price(ann, moss, "us", "2040-04-21", 2_500)) == "invalidates_sale"
    expect accepted(set_price(ann, moss, "us", "2040-04-20", 2_500))
    expect ann.get("{moss}/eligibility").text_at("seasons.0.status") == "eligible"
  })
}

test "a season's last days suit every sale of every game in the product" with scenarios {
  with_summer(() => {
    ann = sign_up("ann")
    (moss, fern) = (add_game(ann, [may_sale]), add_game(ann, [april_sale]))
    expect last_days(ann, fern) == "2040-03-11 2040-05-25 2040-06-24 2040-06-09"
    for both in [add_bundle(ann, [moss, fern]), add_game(ann, [april_sale, may_sale])] {
      expect last_days(ann, both) == "2040-03-11 2040-03-11 2040-06-24 2040-06-09"
    }
  })
}

test "a planned change's last day for a season isn't one that a sale refuses" with scenarios {
  (sale, last_day, for_summer) = each(
    (may_sale, "2040-04-20", ["2040-04-20", "2040-04-20"]),
    (april_sale, "2040-03-11", ["2040-03-11", "2040-05-25"]),
  )
  with_summer(() => {
    ann = sign_up("ann")
    moss = add_game(ann, [sale])
    expect accepted(set_price(ann, moss, "us", "2040-02-01", 2_500))

    // The game's first price is dated today, so it isn't among these.
    reply = ann.get("{moss}/planned-changes")
    for at, kind in ["launch", "price_increase"] {
      expect reply.text_at("changes.{at}.kind") == kind
      expect reply.text_at("changes.{at}.last_day") == last_day
      expect reply.text_at("changes.{at}.next_season.name") == "Summer"
      expect reply.text_at("changes.{at}.next_season.last_day") == for_summer[at]
      expect reply.json_at("changes.{at}.next_season.is_too_late") == "false"
    }

    expect accepted(set_price(ann, moss, "us", for_summer[1], 2_500))
    expect accepted(ann.delete("{moss}/prices/us/2040-02-01"))
    expect ann.get("{moss}/eligibility").text_at("seasons.0.status") == "eligible"
  })
}

test "a season's last days allow for the sale that locks a game out of it" with scenarios {
  with_summer(() => {
    ann = sign_up("ann")
    moss = add_game(ann, [("2040-06-20", "2040-06-26")])
    expect ann.get("{moss}/eligibility").text_at("seasons.0.status") == "locked_out"
    expect last_days(ann, moss) == "2040-05-21 2040-05-21 2040-06-20 2040-06-09"
  })
}

test "a developer is told to enter a price today, or that it's already too late" with scenarios {
  (begins, last_day, enter_by) =
    each(("2027-04-01", "2027-03-02", `"2027-03-01"`), ("2027-03-31", "2027-03-01", "null"))
  with_summer(() => {
    ann = sign_up("ann")
    add_season("Spring", (begins, "2027-04-07"))
    moss = add_game(ann, launch_day: today)
    reply = ann.get("{moss}/eligibility")
    expect reply.text_at("seasons.0.last_day_for.price_increase") == last_day
    expect reply.json_at("seasons.0.enter_by.price_increase") == enter_by

    raised = set_price(ann, moss, "us", last_day, 2_500)
    if enter_by == "null" {
      expect refusal(raised) == "too_late"
    } else {
      expect raised.json_at("locked_out_of") == "[]"
    }
  })
}

test "only a sale that's wholly within a season has its waits" with scenarios {
  with_winter(() => {
    ann = sign_up("ann")
    moss = add_game(ann, [all_autumn])
    expect refusal(book(ann, moss, ("2040-12-15", "2040-12-30"))) == "not_eligible"
    expect refusal(book(ann, moss, ("2040-12-16", "2040-12-31"))) == "not_eligible"
    expect accepted(book(ann, moss, all_winter))
    expect ann.get(moss).json_at("sales.0.waiting_periods") == waits_json(30, 30, 30)
    expect ann.get(moss).json_at("sales.1.waiting_periods") == winter_waits
    expect refusal(book(ann, moss, ("2041-01-29", "2041-01-29"))) == "not_eligible"
  })
}

test "a season's wait is never longer than the store's" with scenarios {
  with_winter(() => {
    ann = sign_up("ann")
    set_waits(launch: 3, increase: 30, discount: 30)
    expect ann.get(add_game(ann, [all_winter])).json_at("sales.0.waiting_periods")
      == waits_json(3, 20, 0)
  })
}

test "a season forgives no discount that ran on one of its days" with scenarios {
  with_winter(() => {
    ann = sign_up("ann")
    moss = add_game(ann, [("2040-12-16", "2040-12-18")])
    expect refusal(book(ann, moss, ("2040-12-20", "2040-12-22"))) == "not_eligible"

    fern = add_game(ann, [("2040-12-20", "2040-12-22")])
    expect ann.get(fern).json_at("sales.0.waiting_periods") == waits_json(7, 20, 4)
    expect refusal(book(ann, fern, ("2040-12-16", "2040-12-18"))) == "not_eligible"
    expect refusal(book(ann, fern, ("2040-12-10", "2040-12-16"))) == "not_eligible"
    expect accepted(book(ann, fern, ("2040-12-10", "2040-12-15")))
  })
}

test "nobody can stop a sale in a season and start a deeper one next morning" with scenarios {
  with_winter(() => {
    moss = add_game(sign_up("ann"), [all_winter])
    go_to("2040-12-16")
    ann = log_in("ann")
    expect accepted(ann.delete("{moss}/sales/2040-12-16"))
    expect book(ann, moss, ("2040-12-17", "2040-12-30"), percent: 90).text_at("cause") == "discount"
  })
}

test "a sale keeps a season's waits, and is protected by them, once they're gone" with scenarios {
  with_winter(() => {
    ann = sign_up("ann")
    (moss, fern) = (add_game(ann, [all_winter]), add_game(ann, [all_autumn]))
    removed = if each(true, false) { waits_of("Winter") } else { season_path("Winter") }
    expect log_in("staff").delete(removed).status() == 204

    crash()
    expect ann.get(moss).json_at("sales.0.waiting_periods") == winter_waits
    expect refusal(set_price(ann, moss, "us", "2040-11-27", 2_500)) == "invalidates_sale"
    expect accepted(set_price(ann, moss, "us", "2040-11-26", 2_500))
    expect refusal(book(ann, fern, all_winter)) == "not_eligible"
  })
}

fn statuses(developer: TestClient, product: Str) -> Text {
  reply = developer.get("{product}/eligibility")
  List.filled_by(reply.int_at("seasons.size"), at => reply.text_at("seasons.{at}.status")).join(" ")
}

test "a season's own waits let a game into it, until staff remove them" with scenarios {
  with_winter(() => {
    (staff, ann) = (log_in("staff"), sign_up("ann"))
    expect staff.delete(waits_of("Winter")).status() == 204
    moss = add_game(ann)
    expect book(ann, moss, all_autumn).text_at("locked_out_of.0.name") == "Winter"
    expect statuses(ann, moss) == "booked locked_out"

    expect accepted(staff.put(waits_of("Winter"), winter_waits))
    expect statuses(ann, moss) == "booked eligible"
    expect ann.get("{moss}/eligibility").json_at("windows")
      == `[{"first_day":"2040-02-09","last_day":"2040-10-23"},`
        + `{"first_day":"2040-12-16","last_day":"2040-12-30"},`
        + `{"first_day":"2040-12-31","last_day":null}]`

    expect staff.delete(waits_of("Winter")).status() == 204
    crash()
    expect statuses(ann, moss) == "booked locked_out"
  })
}

test "a game can book two seasons in either order" with scenarios {
  order = each([all_autumn, all_winter], [all_winter, all_autumn])
  with_winter(() => {
    ann = sign_up("ann")
    moss = add_game(ann)
    for dates in order {
      expect book(ann, moss, dates).json_at("locked_out_of") == "[]"
    }
  })
}

test "a season's last days count back by its own waits" with scenarios {
  with_winter(() => {
    ann = sign_up("ann")
    moss = add_game(ann)
    expect last_days(ann, moss, season: 1) == "2040-12-09 2040-11-26 2040-12-16 2040-12-15"
    expect ann.get("{moss}/eligibility").json_at("seasons.1.enter_by")
      == `{"price_increase":"2040-11-25","other_price_change":"2040-12-15"}`
    expect last_days(ann, add_game(ann, [all_autumn]), season: 1)
      == "2040-10-24 2040-10-24 2040-12-16 2040-12-15"
  })
}

test "an increase costs a season by that season's own waits" with scenarios {
  with_winter(() => {
    ann = sign_up("ann")
    (moss, fern, ivy) = (add_game(ann), add_game(ann), add_game(ann))
    in_time = set_price(ann, moss, "us", "2040-11-26", 2_500)
    expect in_time.int_at("locked_out_of.size") == 1
    expect in_time.text_at("locked_out_of.0.name") == "Autumn"

    expect set_price(ann, fern, "us", "2040-11-27", 2_500).int_at("locked_out_of.size") == 2
    expect ann.get("{fern}/eligibility").json_at("windows")
      == `[{"first_day":"2040-02-09","last_day":"2040-11-26"},`
        + `{"first_day":"2040-12-17","last_day":"2040-12-30"},`
        + `{"first_day":"2040-12-27","last_day":null}]`

    expect accepted(set_price(ann, ivy, "us", "2040-12-01", 2_500))
    planned = ann.get("{ivy}/planned-changes")
    expect planned.text_at("changes.1.next_season.name") == "Winter"
    expect planned.text_at("changes.1.next_season.last_day") == "2040-11-26"
    expect planned.json_at("changes.1.next_season.is_too_late") == "true"
  })
}

test "a bundle gets a season's waits, and its games have the store's afterwards" with scenarios {
  with_winter(() => {
    ann = sign_up("ann")
    games = [add_game(ann, [all_autumn]), add_game(ann)]
    bundle = add_bundle(ann, games)
    expect statuses(ann, bundle) == "locked_out eligible"
    expect accepted(book(ann, bundle, all_winter))
    for game in games {
      reply = ann.get("{game}/eligibility")
      expect reply.text_at("seasons.1.status") == "booked"
      expect reply.text_at("windows.{reply.int_at("windows.size") - 1}.first_day") == "2041-01-30"
    }
  })
}

test "a season gets another's waits only if it lies within it" with scenarios {
  with_winter(() => {
    ann = sign_up("ann")
    add_weekend_and_new_year()
    expect statuses(ann, add_game(ann, [all_autumn])) == "booked eligible eligible locked_out"
  })
}

test "no reason says that a discount has to wait longer than a season lets it" with scenarios {
  with_winter(() => {
    ann = sign_up("ann")
    add_weekend_and_new_year()
    (moss, fern) = (add_game(ann, [all_autumn]), add_game(ann, [("2040-12-31", "2040-12-31")]))
    why = "there's a discount from 2040-11-23 through 2040-11-30, "
      + "so no discount may begin until 2040-12-16, "
      + "and before 2040-12-31 only one wholly within a season whose waits allow it"
    expect book(ann, moss, ("2040-12-16", "2040-12-31")).text_at("message") == why
    expect set_price(ann, fern, "us", "2040-12-02", 2_500).text_at("message")
      == "that would invalidate the sale from 2040-12-31 through 2040-12-31: "
        + "the price in us rises on 2040-12-02, "
        + "and this sale's own wait would last until 2041-01-01"

    go_to("2040-12-01")
    reply = log_in("ann").get("{moss}/eligibility")
    expect reply.text_at("next_eligible_day") == "2040-12-16"
    expect reply.text_at("waiting_for.message") == why
    expect reply.text_at("seasons.2.locked_out_by.message") == why
  })
}

fn percents_for_winter(developer: TestClient, product: Str) -> Text {
  developer.get("{product}/eligibility").json_at("seasons.1.percent_for_saving")
}

test "a developer is told the least discount that shows a saving" with scenarios {
  with_winter(() => {
    ann = sign_up("ann")
    expect percents_for_winter(ann, add_game(ann)) == `{"us":1}`
    expect percents_for_winter(ann, add_game(ann, [all_autumn])) == `{"us":26}`
    expect percents_for_winter(ann, add_game(ann, [all_autumn], prices: [("us", 10)]))
      == `{"us":31}`
    expect percents_for_winter(ann, add_game(ann, prices: [("us", 0)])) == `{"us":null}`

    locked_out = add_game(ann)
    expect accepted(set_price(ann, locked_out, "us", "2040-11-27", 2_500))
    expect percents_for_winter(ann, locked_out) == `{}`
  })
}

test "a smaller discount is accepted, and advertises nothing" with scenarios {
  (percent, price, saving) = each(
    (25, 1_500, "null"),
    (26, 1_480, `{"amount":20,"percent":1}`),
    (50, 1_000, `{"amount":500,"percent":33}`),
  )
  with_winter(() => {
    ann = sign_up("ann")
    moss = add_game(ann, [all_autumn])
    expect accepted(book(ann, moss, all_winter, percent))
    offer = ann.get("{moss}/offers/us?day=2040-12-16")
    expect offer.int_at("price") == price and offer.json_at("saving") == saving
    expect percents_for_winter(ann, moss) == `{"us":26}`
  })
}

test "a bundle is told the discount to beat, and games booked through it aren't" with scenarios {
  with_winter(() => {
    ann = sign_up("ann")
    games = [add_game(ann, [all_autumn]), add_game(ann)]
    bundle = add_bundle(ann, games)
    expect percents_for_winter(ann, bundle) == `{"us":13}`
    expect accepted(book(ann, bundle, all_winter))
    expect percents_for_winter(ann, bundle) == `{"us":13}`
    for game in games { expect percents_for_winter(ann, game) == `{}` }
  })
}

test "the discount to beat is for each region that sells it by then, over its own lookback period"
    with scenarios {
  with_winter(() => {
    ann = sign_up("ann")
    moss = add_game(ann, [all_autumn])
    for (region, days, from) in [
      ("ca", 15, "2040-01-10"),
      ("mx", 16, "2040-01-10"),
      ("pr", 30, "2040-12-31"),
    ] {
      set_region(region, "USD", lookback_days: days)
      expect accepted(set_price(ann, moss, region, from, 2_000))
    }

    expect percents_for_winter(ann, moss) == `{"us":26,"ca":1,"mx":26}`
    expect percents_for_winter(ann, add_bundle(ann, [moss, add_game(ann)])) == `{"us":13}`
  })
}

// An offer's price, and the amount that it saves.
fn deal(offer: Reply) -> (Int, Int?) {
  saves = offer.json_at("saving") != "null"
  (offer.int_at("price"), if saves { offer.int_at("saving.amount") } else { none })
}

test "an extended sale is the same sale, and its wait counts from its new last day" with scenarios {
  with_store(() => {
    ann = sign_up("ann")
    moss = add_game(ann, [march_sale])
    expect only_window(ann, moss) == "2040-04-07"
    for _ in 0..2 {
      reply = extend(ann, moss, march, "2040-03-14")
      expect accepted(reply) and reply.body == `{"locked_out_of":[]}`
    }

    crash()
    expect ann.get(moss).json_at("sales")
      == `[{"first_day":"2040-03-01","last_day":"2040-03-14","percent":25,"status":"upcoming",`
        + `"waiting_periods":`
        + waits_json(30, 30, 30)
        + `}]`
    last = ann.get("{moss}/offers/us?day=2040-03-14")
    expect deal(last) == (1_500, 500) and last.text_at("sale_last_day") == "2040-03-14"
    expect deal(ann.get("{moss}/offers/us?day=2040-03-15")) == (2_000, none)
    expect only_window(ann, moss) == "2040-04-14"
  })
}

test "a sale can be extended through its last day, and not after" with scenarios {
  with_store(() => {
    ann = sign_up("ann")
    (moss, fern) = (add_game(ann, [march_sale]), add_game(ann, [march_sale]))
    go_to("2040-03-07")
    later = log_in("ann")
    expect accepted(extend(later, moss, march, "2040-03-10"))

    go_to("2040-03-08")
    for last_day in ["2040-03-06", "2040-03-07", "2040-03-10"] {
      expect refusal(extend(later, fern, march, last_day)) == "sale_is_over"
    }

    go_to("2040-03-10")
    expect deal(anonymous().get("/store/us{moss}")) == (1_500, 500)
    go_to("2040-03-11")
    expect deal(anonymous().get("/store/us{moss}")) == (2_000, none)
  })
}

test "a sale can't be shortened, or made longer than a new one may be" with scenarios {
  with_store(() => {
    ann = sign_up("ann")
    moss = add_game(ann, [march_sale])
    for last_day in ["2040-03-06", "2040-02-01"] {
      expect refusal(extend(ann, moss, march, last_day)) == "too_short"
    }

    expect refusal(extend(ann, moss, march, "2040-03-31")) == "too_long"
    expect accepted(extend(ann, moss, march, "2040-03-30"))

    // A repeat is safe whatever the limit has become, and a season lifts it.
    staff = log_in("staff")
    expect accepted(set_longest_sale(staff, 5))
    expect accepted(extend(ann, moss, march, "2040-03-30"))
    add_season("Spring", (march, "2040-04-17"))
    expect refusal(extend(ann, moss, march, "2040-04-18")) == "too_long"
    expect accepted(extend(ann, moss, march, "2040-04-17"))
  })
}

test "an extension stops short of a planned price, and of a later sale's wait" with scenarios {
  with_store(() => {
    ann = sign_up("ann")
    (moss, fern) = (add_game(ann, [march_sale]), add_game(ann, [march_sale]))
    expect accepted(set_price(ann, moss, "us", "2040-03-12", 1_500))
    expect not_eligible(extend(ann, moss, march, "2040-03-12"), moss)
      == "price_change: the price in us changes on 2040-03-12, which can't be partway through a sale"
    expect refusal(extend(ann, moss, march, "2040-03-31")) == "too_long"
    expect accepted(extend(ann, moss, march, "2040-03-11"))

    expect accepted(book(ann, fern, ("2040-04-20", "2040-04-22")))
    expect not_eligible(extend(ann, fern, march, "2040-03-21"), fern)
      == "later_sale: the sale from 2040-04-20 through 2040-04-22 "
        + "needs other discounts to end before 2040-03-21"
    expect accepted(extend(ann, fern, march, "2040-03-20"))
  })
}

test "an extension says which seasons it has just cost" with scenarios {
  with_store(() => {
    ann = sign_up("ann")
    moss = add_game(ann, [march_sale])
    add_season("Spring", ("2040-04-10", "2040-04-17"))
    expect extend(ann, moss, march, "2040-03-10").json_at("locked_out_of") == "[]"
    reply = extend(ann, moss, march, "2040-03-11")
    expect reply.int_at("locked_out_of.size") == 1
    expect reply.text_at("locked_out_of.0.name") == "Spring"
  })
}

test "a bundle's sale is extended through the bundle, in all of its games" with scenarios {
  with_store(() => {
    ann = sign_up("ann")
    (moss, fern) = (add_game(ann), add_game(ann))
    bundle = add_bundle(ann, [moss, fern], [march_sale])
    expect refusal(extend(ann, moss, march, "2040-03-14")) == "bundle_sale"
    expect accepted(extend(ann, bundle, march, "2040-03-14"))
    expect deal(ann.get("{bundle}/offers/us?day=2040-03-14")) == (3_000, 1_000)
    for game in [moss, fern] { expect only_window(ann, game) == "2040-04-14" }
  })
}

test "a bundle's extension is refused whole if one game stands in its way" with scenarios {
  with_store(() => {
    ann = sign_up("ann")
    (moss, fern) = (add_game(ann), add_game(ann))
    bundle = add_bundle(ann, [moss, fern], [march_sale])
    blocker = if each(true, false) { fern } else { moss }
    expect accepted(set_price(ann, blocker, "us", "2040-03-12", 1_500))
    expect not_eligible(extend(ann, bundle, march, "2040-03-14"), blocker)
      .starts_with("price_change")
    for game in [moss, fern] {
      expect ann.get(game).text_at("sales.0.last_day") == "2040-03-07"
    }
  })
}

test "an extension needs one of the developer's own sales, and a real date" with scenarios {
  with_store(() => {
    ann = sign_up("ann")
    moss = add_game(ann, [march_sale])
    expect extend(ann, moss, "2040-03-02", "2040-03-14").status() == 404
    expect extend(sign_up("bo"), moss, march, "2040-03-14").status() == 404
    expect extend(ann, add_bundle(ann, [moss, add_game(ann, [march_sale])]), march, "2040-03-14")
        .status()
      == 404
    expect extend(ann, moss, march, "2040-02-30").status() == 400
  })
}

test "a sale is extended under its own waits, whatever the store's have become" with scenarios {
  with_store(() => {
    ann = sign_up("ann")
    moss = add_game(ann, [march_sale])
    set_waits(launch: 90, increase: 90, discount: 10)
    expect accepted(extend(ann, moss, march, "2040-03-14"))
    expect ann.get(moss).json_at("sales.0.waiting_periods") == waits_json(30, 30, 30)
    expect accepted(set_price(ann, moss, "us", "2040-01-31", 2_500))
  })
}

test "a season's waits carry an extension to that season's end, and no further" with scenarios {
  with_winter(() => {
    moss = add_game(sign_up("ann"), [all_autumn])
    expect accepted(book(log_in("ann"), moss, (all_winter.0, "2040-12-20")))
    if each(true, false) {
      expect log_in("staff").delete(season_path("Winter")).status() == 204
      crash()
    }

    go_to(each("2040-12-15", "2040-12-20"))
    ann = log_in("ann")
    expect not_eligible(extend(ann, moss, all_winter.0, "2040-12-31"), moss)
      == "discount: there's a discount from 2040-11-23 through 2040-11-30, "
        + "and the sale's shorter waits don't cover the extra days, "
        + "so its wait would last until 2040-12-31"
    expect accepted(extend(ann, moss, all_winter.0, "2040-12-30"))
    expect refusal(extend(ann, moss, all_winter.0, "2040-12-31")) == "not_eligible"
  })
}

test "a sale that needed no season's help can leave it, and gets none afterwards" with scenarios {
  with_winter(() => {
    ann = sign_up("ann")
    (moss, fern) = (add_game(ann, [all_winter]), add_game(ann, [all_winter]))
    expect accepted(extend(ann, moss, all_winter.0, "2041-01-02"))
    expect ann.get(moss).json_at("sales.0.waiting_periods") == waits_json(30, 30, 30)
    expect last_days(ann, moss, season: 1) == "2040-11-16 2040-11-16 2040-12-16 2040-11-15"
    expect refusal(set_price(ann, moss, "us", "2040-11-17", 2_500)) == "invalidates_sale"
    expect book(ann, moss, all_autumn).text_at("cause") == "later_sale"
    expect accepted(set_price(ann, moss, "us", "2040-11-16", 2_500))

    go_to(all_winter.1)
    expect accepted(extend(log_in("ann"), fern, all_winter.0, "2041-01-02"))
  })
}

test "a sale isn't extended into a season that has forgiven it" with scenarios {
  with_winter(() => {
    ann = sign_up("ann")
    moss = add_game(ann, [("2040-12-01", "2040-12-07"), ("2040-12-20", "2040-12-22")])
    expect extend(ann, moss, "2040-12-01", "2040-12-16").text_at("cause") == "later_sale"
    expect accepted(extend(ann, moss, "2040-12-01", "2040-12-15"))
  })
}

test "of an extension and a change that can't both stand, exactly one is accepted" with scenarios {
  is_price = each(true, false)
  with_store(() => {
    ann = sign_up("ann")
    (moss, fern) = (add_game(ann), add_game(ann))
    bundle = add_bundle(ann, [moss, fern], [march_sale])
    replies = simulate(only: [], () => tasks.map_index(2, i => {
      if i == 0 {
        extend(ann, bundle, march, "2040-03-14")
      } else if is_price {
        set_price(ann, fern, "us", "2040-03-12", 1_500)
      } else {
        book(ann, fern, ("2040-04-10", "2040-04-10"))
      }
    }))

    expect replies.count(accepted) == 1 and replies.any(reply => reply.status() == 409)
    expect (ann.get(moss).text_at("sales.0.last_day") == "2040-03-14") == accepted(replies[0])
  })
}

test "whatever fails, a bundle's sale is extended in all of its games or none" with scenarios {
  with_store(() => {
    ann = sign_up("ann")
    (moss, fern) = (add_game(ann), add_game(ann))
    bundle = add_bundle(ann, [moss, fern], [march_sale])
    reply = simulate(() => extend(ann, bundle, march, "2040-03-14"))
    expect ann.get(moss).json_at("sales") == ann.get(fern).json_at("sales")
    if reply.end is :status(200) { expect only_window(ann, moss) == "2040-04-14" }

    // A client that got no reply tries again.
    expect accepted(extend(ann, bundle, march, "2040-03-14"))
    expect only_window(ann, fern) == "2040-04-14"
  })
}

// The cause and the reason with which a change was refused for a sale on all of Summer.
fn harm_to_summer(reply: Reply) -> Text {
  expect refusal(reply) == "invalidates_sale"
  why = reply.text_at("message")
    .strip_prefix("that would invalidate the sale from 2040-06-24 through 2040-07-08: ")
  "{reply.text_at("cause")}: {why else panic("it names the sale")}"
}

test "no discount is said to have to wait until a day that a new sale wouldn't be told"
    with scenarios {
  own = "and this sale's own wait would last until 2040-07-01"
  usual = "so no discount may begin until 2040-07-01"

  // With the longest of these waits after the launch, a new sale is told to wait until 2041.
  (launch, increase, ending) =
    each((30, 30, usual), (30, 7, own), (30, 60, own), (60, 30, usual), (365, 30, own))
  with_store(() => {
    ann = sign_up("ann")
    moss = add_game(ann, [all_summer])
    set_waits(launch, increase, discount: 30)
    expect harm_to_summer(set_price(ann, moss, "us", "2040-06-01", 2_500))
      == "price_increase: the price in us rises on 2040-06-01, {ending}"

    set_waits(launch: 7, increase, discount: 30)
    expect harm_to_summer(launch_on(ann, moss, "2040-06-01"))
      == "launch: the launch is on 2040-06-01, {own}"
  })
}

// The cause and the message of what locks a product out of the first season.
fn locked_out_by(developer: TestClient, product: Str) -> Text {
  reply = developer.get("{product}/eligibility")
  ["cause", "message"].map(field => reply.text_at("seasons.0.locked_out_by.{field}")).join(": ")
}

test "an increase after a sale's first day is said to be partway through it" with scenarios {
  (region, rise) = each(
    ("us", "the price in us rises on 2040-07-08"),
    ("eu", "the first price in eu, on 2040-07-08, counts as an increase"),
  )
  why = "price_increase: {rise}, which can't be partway through a sale"
  with_two_regions(() => {
    add_season("Summer", all_summer)
    ann = sign_up("ann")
    (moss, fern, ivy) = (add_game(ann), add_game(ann, [all_summer]), add_game(ann))
    expect accepted(set_price(ann, moss, region, "2040-07-08", 2_500))
    expect not_eligible(book(ann, moss, all_summer), moss) == why
    expect locked_out_by(ann, moss) == why
    expect accepted(book(ann, moss, (all_summer.0, "2040-07-07")))

    expect harm_to_summer(set_price(ann, fern, region, "2040-07-08", 2_500)) == why

    expect accepted(set_price(ann, ivy, region, all_summer.0, 2_500))
    expect not_eligible(book(ann, ivy, all_summer), ivy)
      .ends_with("so no discount may begin until 2040-07-24")
  })
}

test "a sale that runs into a later one is told when it must end" with scenarios {
  with_store(() => {
    ann = sign_up("ann")
    moss = add_game(ann, [("2040-09-01", "2040-09-07")])
    named = "discount: there's a discount from 2040-09-01 through 2040-09-07"
    expect not_eligible(book(ann, moss, ("2040-09-01", "2040-09-03")), moss)
      == "{named}, so no discount may begin until 2040-10-08"

    // The day comes from the later sale's own wait.
    set_waits(launch: 30, increase: 30, discount: each(30, 7, 60))
    why = "{named}, so this sale must end before 2040-08-02"
    expect not_eligible(book(ann, moss, ("2040-08-25", "2040-09-01")), moss) == why
    add_season("Harvest", ("2040-08-25", "2040-09-01"))
    expect locked_out_by(ann, add_bundle(ann, [add_game(ann), moss])) == why

    expect refusal(book(ann, moss, ("2040-07-25", "2040-08-02"))) == "not_eligible"
    expect accepted(book(ann, moss, ("2040-07-25", "2040-08-01")))
  })
}

test "a sale that's extended past its season shows the waits that it's then held to"
    with scenarios {
  with_winter(() => {
    ann = sign_up("ann")
    games = [add_game(ann), add_game(ann)]
    bundle = add_bundle(ann, games)
    (product, listings): (Text, List<Text>) = if each(true, false) {
      (games[0], [games[0]])
    } else {
      (bundle, games + ["{bundle}/sales"])
    }

    expect accepted(book(ann, product, (all_winter.0, "2040-12-20")))
    expect accepted(extend(ann, product, all_winter.0, all_winter.1))
    for path in listings {
      expect ann.get(path).json_at("sales.0.waiting_periods") == winter_waits
    }

    expect accepted(extend(ann, product, all_winter.0, "2040-12-31"))
    if each(true, false) { crash() }

    for path in listings {
      expect ann.get(path).json_at("sales.0.waiting_periods") == waits_json(30, 30, 30)
    }

    late = set_price(ann, games[0], "us", "2040-11-17", 2_500)
    expect refusal(late) == "invalidates_sale"
    expect late.text_at("message").ends_with("this sale's own wait would last until 2040-12-17")
    expect accepted(set_price(ann, games[0], "us", "2040-11-16", 2_500))
  })
}
