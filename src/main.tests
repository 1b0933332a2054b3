// The helpers that the tests in scenes/ share. Those run the real server on a simulated network,
// disk and clock, and have a file for each subject.
import json
import time
import server/scenarios { Reply, TestClient, anonymous, as_user, kill, move_clock, start }

// ---- A store to test ----

// The day on which each scene begins.
pub const today = "2027-03-01"

// Runs a scene in a store whose only region is "us", and whose waits are all 30.
pub fn with_store(scene: fn()) {
  scenarios.run(main, settings: ["ADMIN_NAME=staff", "ADMIN_PASSWORD=staff password"], () => {
    set_region("us", "USD", lookback_days: 30)
    scene()
  })
}

// The same, with "eu" too.
pub fn with_two_regions(scene: fn()) {
  with_store(() => {
    set_region("eu", "EUR", lookback_days: 60)
    scene()
  })
}

// Runs a scene in a store whose only season is Summer, and whose wait after a discount is 14.
pub fn with_summer(scene: fn()) {
  with_store(() => {
    set_waits(launch: 30, increase: 30, discount: 14)
    add_season("Summer", all_summer)
    scene()
  })
}

pub const winter_waits = waits_json(launch: 7, increase: 20, discount: 0)

// Runs a scene in a store whose waits are all 30. Its seasons are Autumn, from 23 to 30 November
// 2040, and Winter, from 16 to 30 December, which has its own waits.
pub fn with_winter(scene: fn()) {
  with_store(() => {
    add_season("Autumn", all_autumn)
    add_season("Winter", all_winter)
    expect log_in("staff").put(waits_of("Winter"), winter_waits).body == winter_waits
    scene()
  })
}

pub fn add_weekend_and_new_year() {
  add_season("Weekend", ("2040-12-20", "2040-12-22"))
  add_season("New Year", ("2040-12-30", "2041-01-05"))
}

// Kills the server, and starts it again on the same disk.
pub fn crash() {
  kill()
  start([])
}

// Moves the clock forward to midnight UTC on this date, or that long before it.
pub fn go_to(date: Str, early_by: Duration = 0s) {
  midnight = (time.Date.parse(date) else panic("that's a date")).start_of_day()
  move_clock(midnight - early_by - Clock.now() + 1ms)  // A move is rounded down to milliseconds.
}

pub fn sign_up(name: Str) -> TestClient {
  as_user(name).with_login(anonymous().post("/join", "name={name}&password={name}+password", :form))
}

pub fn log_in(name: Str) -> TestClient {
  as_user(name)
    .with_login(anonymous().post("/login", "name={name}&password={name}+password", :form))
}

// ---- Sample values ----

// A first day and a last.
pub type Dates = (Str, Str)

pub const march = "2040-03-01"
pub const march_sale = ("2040-03-01", "2040-03-07")
pub const all_summer = ("2040-06-24", "2040-07-08")
pub const all_autumn = ("2040-11-23", "2040-11-30")
pub const all_winter = ("2040-12-16", "2040-12-30")
pub const us_only: [(Str, Int)] = [("us", 2_000)]
pub const us_and_eu: [(Str, Int)] = [("us", 2_000), ("eu", 1_800)]

pub fn dates_json(dates: Dates) -> json.Writer {
  json.object().put("first_day", dates.0).put("last_day", dates.1)
}

// ---- What staff do ----

pub fn region_json(currency: Str, lookback_days: Int) -> Text {
  json.object().put("currency", currency).put("lookback_days", lookback_days).finish()
}

pub fn set_region(code: Str, currency: Str, lookback_days: Int) {
  expect accepted(log_in("staff").put("/regions/{code}", region_json(currency, lookback_days)))
}

pub fn waits_json(launch: Int, increase: Int, discount: Int) -> Text {
  json.object()
    .put("after_launch", launch)
    .put("after_increase", increase)
    .put("after_discount", discount)
    .finish()
}

pub fn set_waits(launch: Int, increase: Int, discount: Int) {
  expect accepted(log_in("staff").put("/waiting-periods", waits_json(launch, increase, discount)))
}

pub fn set_longest_sale(client: TestClient, days: Int) -> Reply {
  client.put("/longest-sale", json.object().put("days", days).finish())
}

pub fn post_season(client: TestClient, name: Str, dates: Dates) -> Reply {
  client.post("/seasons", dates_json(dates).put("name", name).finish())
}

pub fn add_season(name: Str, dates: Dates) {
  expect post_season(log_in("staff"), name, dates).status() == 201
}

// The path of a season that isn't over.
pub fn season_path(name: Str) -> Text {
  listed = anonymous().get("/seasons")
  for at in 0..listed.int_at("seasons.size") {
    if listed.text_at("seasons.{at}.name") == name {
      return "/seasons/{listed.text_at("seasons.{at}.id")}"
    }
  }

  panic("the season is listed")
}

pub fn waits_of(season: Str) -> Text { "{season_path(season)}/waiting-periods" }

// ---- What a developer does ----

pub fn post_game(
  developer: TestClient,
  launch_day: Str,
  prices: [(Str, Int)] = us_only,
  title: Str = "Moss",
) -> Reply {
  var amounts = json.object()
  for (region, amount) in prices { amounts = amounts.put(region, amount) }
  game = json.object().put("title", title).put("launch_day", launch_day).object("prices", amounts)
  developer.post("/games", game.finish())
}

// Adds a game that has these sales, and returns its path.
pub fn add_game(
  developer: TestClient,
  sales: [Dates] = [],
  launch_day: Str = "2040-01-10",
  prices: [(Str, Int)] = us_only,
  title: Str = "Moss",
) -> Text {
  path = "/games/{post_game(developer, launch_day, prices, title).text_at("id")}"
  for dates in sales { expect accepted(book(developer, path, dates)) }
  path
}

// The `games` are paths.
pub fn post_bundle(developer: TestClient, games: [Text], title: Str = "Plants") -> Reply {
  ids: List<Text> = games.map(path => copy path.trim_prefix("/games/"))
  developer.post("/bundles", json.object().put("title", title).put("games", ids).finish())
}

// Adds a bundle that has these sales, and returns its path.
pub fn add_bundle(
  developer: TestClient,
  games: [Text],
  sales: [Dates] = [],
  title: Str = "Plants",
) -> Text {
  path = "/bundles/{post_bundle(developer, games, title).text_at("id")}"
  for dates in sales { expect accepted(book(developer, path, dates)) }
  path
}

pub fn launch_on(developer: TestClient, game: Str, date: Str) -> Reply {
  developer.put("{game}/launch", json.object().put("day", date).finish())
}

pub fn set_price(developer: TestClient, game: Str, region: Str, date: Str, amount: Int) -> Reply {
  developer.put("{game}/prices/{region}/{date}", json.object().put("amount", amount).finish())
}

pub fn book(developer: TestClient, product: Str, dates: Dates, percent: Int = 25) -> Reply {
  developer.post("{product}/sales", dates_json(dates).put("percent", percent).finish())
}

pub fn extend(developer: TestClient, product: Str, first_day: Str, last_day: Str) -> Reply {
  developer.put("{product}/sales/{first_day}", json.object().put("last_day", last_day).finish())
}

// ---- Reading replies ----

pub fn accepted(reply: Reply) -> Bool { reply.status() == 200 }

// The code with which a request was refused.
pub fn refusal(reply: Reply) -> Text {
  expect reply.status() == 409
  reply.text_at("error")
}

// The cause and the message of a refusal that names this game.
pub fn not_eligible(reply: Reply, game: Str) -> Text {
  expect refusal(reply) == "not_eligible" and "/games/{reply.text_at("game")}" == game
  "{reply.text_at("cause")}: {reply.text_at("message")}"
}

// The first day of a game's one window.
pub fn only_window(developer: TestClient, game: Str) -> Text {
  reply = developer.get("{game}/eligibility")
  expect reply.int_at("windows.size") == 1
  reply.text_at("windows.0.first_day")
}

// The first day of the window that has no end.
pub fn last_window(developer: TestClient, game: Str) -> Text {
  reply = developer.get("{game}/eligibility")
  reply.text_at("windows.{reply.int_at("windows.size") - 1}.first_day")
}

// A season's last days for a launch, an increase, another change of price and a discount.
pub fn last_days(developer: TestClient, product: Str, season: Int = 0) -> Text {
  reply = developer.get("{product}/eligibility")
  ["launch", "price_increase", "other_price_change", "discount_end"]
    .map(kind => reply.text_at("seasons.{season}.last_day_for.{kind}"))
    .join(" ")
}

// An offer's price, and the amount that it saves.
pub fn deal(offer: Reply) -> (Int, Int?) {
  saves = offer.json_at("saving") != "null"
  (offer.int_at("price"), if saves { offer.int_at("saving.amount") } else { none })
}

// The product's status in each season.
pub fn statuses(developer: TestClient, product: Str) -> Text {
  reply = developer.get("{product}/eligibility")
  List.filled_by(reply.int_at("seasons.size"), at => reply.text_at("seasons.{at}.status")).join(" ")
}
