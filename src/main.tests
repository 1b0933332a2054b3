// The helpers that the tests in scenes/ share. Those run the real server on a simulated network,
// disk and clock, and have a file for each subject.
import json
import tasks
import time
import server/scenarios { Reply, TestClient, anonymous, as_user, kill, move_clock, start }

// ---- A store to test ----

// The day on which each scene begins.
pub const today = "2027-03-01"

// Runs a scene in a store whose only region is "us", and whose waits are all 30.
pub fn with_store(scene: fn()) {
  scenarios.run(main, settings: ["ADMIN_NAME=staff", "ADMIN_PASSWORD=staff password"], () => {
    set_region("us", "USD", lookback_days: 30)
    scene()
  })
}

// The same, with "eu" too.
pub fn with_two_regions(scene: fn()) {
  with_store(() => {
    set_region("eu", "EUR", lookback_days: 60)
    scene()
  })
}

// Runs a scene in a store whose only season is Summer, and whose wait after a discount is 14.
pub fn with_summer(scene: fn()) {
  with_store(() => {
    set_waits(launch: 30, increase: 30, discount: 14)
    add_season("Summer", all_summer)
    scene()
  })
}

pub const winter_waits = waits_json(launch: 7, increase: 20, discount: 0)

// Runs a scene in a store whose waits are all 30. Its seasons are Autumn, from 23 to 30 November
// 2040, and Winter, from 16 to 30 December, which has its own waits.
pub fn with_winter(scene: fn()) {
  with_store(() => {
    add_season("Autumn", all_autumn)
    add_season("Winter", all_winter)
    expect log_in("staff").put(waits_of("Winter"), winter_waits).body == winter_waits
    scene()
  })
}

pub fn add_weekend_and_new_year() {
  add_season("Weekend", ("2040-12-20", "2040-12-22"))
  add_season("New Year", ("2040-12-30", "2041-01-05"))
}

// Kills the server, and starts it again on the same disk.
pub fn crash() {
  kill()
  start([])
}

// Moves the clock forward to midnight UTC on this date, or that long before it.
pub fn go_to(date: Str, early_by: Duration = 0s) {
  midnight = (time.Date.parse(date) else panic("that's a date")).start_of_day()
  move_clock(midnight - early_by - Clock.now() + 1ms)  // A move is rounded down to milliseconds.
}

pub fn sign_up(name: Str) -> TestClient {
  as_user(name).with_login(anonymous().post("/join", "name={name}&password={name}+password", :form))
}

pub fn log_in(name: Str) -> TestClient {
  as_user(name)
    .with_login(anonymous().post("/login", "name={name}&password={name}+password", :form))
}

// ---- Sample values ----

// A first day and a last.
pub type Dates = (Str, Str)

pub const march = "2040-03-01"
pub const march_sale = ("2040-03-01", "2040-03-07")
pub const all_summer = ("2040-06-24", "2040-07-08")
pub const all_autumn = ("2040-11-23", "2040-11-30")
pub const all_winter = ("2040-12-16", "2040-12-30")
pub const us_only: [(Str, Int)] = [("us", 2_000)]
pub const us_and_eu: [(Str, Int)] = [("us", 2_000), ("eu", 1_800)]

pub fn dates_json(dates: Dates) -> json.Writer {
  json.object().put("first_day", dates.0).put("last_day", dates.1)
}

// ---- What staff do ----

pub fn region_json(currency: Str, lookback_days: Int) -> Text {
  json.object().put("currency", currency).put("lookback_days", lookback_days).finish()
}

pub fn set_region(code: Str, currency: Str, lookback_days: Int) {
  expect accepted(log_in("staff").put("/regions/{code}", region_json(currency, lookback_days)))
}

pub fn waits_json(launch: Int, increase: Int, discount: Int) -> Text {
  json.object()
    .put("after_launch", launch)
    .put("after_increase", increase)
    .put("after_discount", discount)
    .finish()
}

pub fn set_waits(launch: Int, increase: Int, discount: Int) {
  expect accepted(log_in("staff").put("/waiting-periods", waits_json(launch, increase, discount)))
}

pub fn set_longest_sale(client: TestClient, days: Int) -> Reply {
  client.put("/longest-sale", json.object().put("days", days).finish())
}

pub fn post_season(client: TestClient, name: Str, dates: Dates) -> Reply {
  client.post("/seasons", dates_json(dates).put("name", name).finish())
}

pub fn add_season(name: Str, dates: Dates) {
  expect post_season(log_in("staff"), name, dates).status() == 201
}

// The path of a season that isn't over.
pub fn season_path(name: Str) -> Text {
  listed = anonymous().get("/seasons")
  for at in 0..listed.int_at("seasons.size") {
    if listed.text_at("seasons.{at}.name") == name {
      return "/seasons/{listed.text_at("seasons.{at}.id")}"
    }
  }

  panic("the season is listed")
}

pub fn waits_of(season: Str) -> Text { "{season_path(season)}/waiting-periods" }

// ---- What a developer does ----

pub fn post_game(
  developer: TestClient,
  launch_day: Str,
  prices: [(Str, Int)] = us_only,
  title: Str = "Moss",
) -> Reply {
  var amounts = json.object()
  for (region, amount) in prices { amounts = amounts.put(region, amount) }
  game = json.object().put("title", title).put("launch_day", launch_day).object("prices", amounts)
  developer.post("/games", game.finish())
}

// Adds a game that has these sales, and returns its path.
pub fn add_game(
  developer: TestClient,
  sales: [Dates] = [],
  launch_day: Str = "2040-01-10",
  prices: [(Str, Int)] = us_only,
  title: Str = "Moss",
) -> Text {
  path = "/games/{post_game(developer, launch_day, prices, title).text_at("id")}"
  for dates in sales { expect accepted(book(developer, path, dates)) }
  path
}

// The `games` are paths.
pub fn post_bundle(developer: TestClient, games: [Text], title: Str = "Plants") -> Reply {
  ids: List<Text> = games.map(path => copy path.trim_prefix("/games/"))
  developer.post("/bundles", json.object().put("title", title).put("games", ids).finish())
}

// Adds a bundle that has these sales, and returns its path.
pub fn add_bundle(
  developer: TestClient,
  games: [Text],
  sales: [Dates] = [],
  title: Str = "Plants",
) -> Text {
  path = "/bundles/{post_bundle(developer, games, title).text_at("id")}"
  for dates in sales { expect accepted(book(developer, path, dates)) }
  path
}

pub fn launch_on(developer: TestClient, game: Str, date: Str) -> Reply {
  developer.put("{game}/launch", json.object().put("day", date).finish())
}

pub fn set_price(developer: TestClient, game: Str, region: Str, date: Str, amount: Int) -> Reply {
  developer.put("{game}/prices/{region}/{date}", json.object().put("amount", amount).finish())
}

pub fn book(developer: TestClient, product: Str, dates: Dates, percent: Int = 25) -> Reply {
  developer.post("{product}/sales", dates_json(dates).put("percent", percent).finish())
}

pub fn extend(developer: TestClient, product: Str, first_day: Str, last_day: Str) -> Reply {
  developer.put("{product}/sales/{first_day}", json.object().put("last_day", last_day).finish())
}

// ---- Reading replies ----

pub fn accepted(reply: Reply) -> Bool { reply.status() == 200 }

// The code with which a request was refused.
pub fn refusal(reply: Reply) -> Text {
  expect reply.status() == 409
  reply.text_at("error")
}

// The cause and the message of a refusal that names this game.
pub fn not_eligible(reply: Reply, game: Str) -> Text {
  expect refusal(reply) == "not_eligible" and "/games/{reply.text_at("game")}" == game
  "{reply.text_at("cause")}: {reply.text_at("message")}"
}

pub fn only_window(developer: TestClient, game: Str) -> Text {
  reply = developer.get("{game}/eligibility")
  expect reply.int_at("windows.size") == 1
  reply.text_at("windows.0.first_day")
}

// A season's last days for a launch, an increase, another change of price and a discount.
pub fn last_days(developer: TestClient, product: Str, season: Int = 0) -> Text {
  reply = developer.get("{product}/eligibility")
  ["launch", "price_increase", "other_price_change", "discount_end"]
    .map(kind => reply.text_at("seasons.{season}.last_day_for.{kind}"))
    .join(" ")
}

test "a refusal doesn't say that a price changes or rises when it doesn't" with scenarios {
  with_store(() => {
    ann = sign_up("ann")
    moss = add_game(ann)

    // The increase is brought forward, but its first date hasn't been canceled.
    for date in ["2040-07-01", "2040-05-25"] {
      expect accepted(set_price(ann, moss, "us", date, 2_500))
    }

    repeated = book(ann, moss, all_summer)
    expect repeated.text_at("cause") == "price_change"
    expect repeated.text_at("message")
      == "the same price in us is set again on 2040-07-01, which can't be partway through a sale"
    expect accepted(ann.delete("{moss}/prices/us/2040-07-01"))

    set_region("jp", "JPY", lookback_days: 7)
    expect accepted(set_price(ann, moss, "jp", "2040-06-01", 300))
    first = book(ann, moss, all_summer)
    expect first.text_at("cause") == "price_increase"
    expect first.text_at("message")
      == "the first price in jp, on 2040-06-01, counts as an increase, "
        + "so no discount may begin until 2040-07-01"
  })
}

test "no reason says that a discount has to wait longer than a season lets it" with scenarios {
  with_winter(() => {
    ann = sign_up("ann")
    add_weekend_and_new_year()
    (moss, fern) = (add_game(ann, [all_autumn]), add_game(ann, [("2040-12-31", "2040-12-31")]))
    why = "there's a discount from 2040-11-23 through 2040-11-30, "
      + "so no discount may begin until 2040-12-16, "
      + "and before 2040-12-31 only one wholly within a season whose waits allow it"
    expect book(ann, moss, ("2040-12-16", "2040-12-31")).text_at("message") == why
    expect set_price(ann, fern, "us", "2040-12-02", 2_500).text_at("message")
      == "that would invalidate the sale from 2040-12-31 through 2040-12-31: "
        + "the price in us rises on 2040-12-02, "
        + "and this sale's own wait would last until 2041-01-01"

    go_to("2040-12-01")
    reply = log_in("ann").get("{moss}/eligibility")
    expect reply.text_at("next_eligible_day") == "2040-12-16"
    expect reply.text_at("waiting_for.message") == why
    expect reply.text_at("seasons.2.locked_out_by.message") == why
  })
}

// An offer's price, and the amount that it saves.
fn deal(offer: Reply) -> (Int, Int?) {
  saves = offer.json_at("saving") != "null"
  (offer.int_at("price"), if saves { offer.int_at("saving.amount") } else { none })
}

test "an extended sale is the same sale, and its wait counts from its new last day" with scenarios {
  with_store(() => {
    ann = sign_up("ann")
    moss = add_game(ann, [march_sale])
    expect only_window(ann, moss) == "2040-04-07"
    for _ in 0..2 {
      reply = extend(ann, moss, march, "2040-03-14")
      expect accepted(reply) and reply.body == `{"locked_out_of":[]}`
    }

    crash()
    expect ann.get(moss).json_at("sales")
      == `[{"first_day":"2040-03-01","last_day":"2040-03-14","percent":25,"status":"upcoming",`
        + `"waiting_periods":`
        + waits_json(30, 30, 30)
        + `}]`
    last = ann.get("{moss}/offers/us?day=2040-03-14")
    expect deal(last) == (1_500, 500) and last.text_at("sale_last_day") == "2040-03-14"
    expect deal(ann.get("{moss}/offers/us?day=2040-03-15")) == (2_000, none)
    expect only_window(ann, moss) == "2040-04-14"
  })
}

test "a sale can be extended through its last day, and not after" with scenarios {
  with_store(() => {
    ann = sign_up("ann")
    (moss, fern) = (add_game(ann, [march_sale]), add_game(ann, [march_sale]))
    go_to("2040-03-07")
    later = log_in("ann")
    expect accepted(extend(later, moss, march, "2040-03-10"))

    go_to("2040-03-08")
    for last_day in ["2040-03-06", "2040-03-07", "2040-03-10"] {
      expect refusal(extend(later, fern, march, last_day)) == "sale_is_over"
    }

    go_to("2040-03-10")
    expect deal(anonymous().get("/store/us{moss}")) == (1_500, 500)
    go_to("2040-03-11")
    expect deal(anonymous().get("/store/us{moss}")) == (2_000, none)
  })
}

test "a sale can't be shortened, or made longer than a new one may be" with scenarios {
  with_store(() => {
    ann = sign_up("ann")
    moss = add_game(ann, [march_sale])
    for last_day in ["2040-03-06", "2040-02-01"] {
      expect refusal(extend(ann, moss, march, last_day)) == "too_short"
    }

    expect refusal(extend(ann, moss, march, "2040-03-31")) == "too_long"
    expect accepted(extend(ann, moss, march, "2040-03-30"))

    // A repeat is safe whatever the limit has become, and a season lifts it.
    staff = log_in("staff")
    expect accepted(set_longest_sale(staff, 5))
    expect accepted(extend(ann, moss, march, "2040-03-30"))
    add_season("Spring", (march, "2040-04-17"))
    expect refusal(extend(ann, moss, march, "2040-04-18")) == "too_long"
    expect accepted(extend(ann, moss, march, "2040-04-17"))
  })
}

test "an extension stops short of a planned price, and of a later sale's wait" with scenarios {
  with_store(() => {
    ann = sign_up("ann")
    (moss, fern) = (add_game(ann, [march_sale]), add_game(ann, [march_sale]))
    expect accepted(set_price(ann, moss, "us", "2040-03-12", 1_500))
    expect not_eligible(extend(ann, moss, march, "2040-03-12"), moss)
      == "price_change: the price in us changes on 2040-03-12, which can't be partway through a sale"
    expect refusal(extend(ann, moss, march, "2040-03-31")) == "too_long"
    expect accepted(extend(ann, moss, march, "2040-03-11"))

    expect accepted(book(ann, fern, ("2040-04-20", "2040-04-22")))
    expect not_eligible(extend(ann, fern, march, "2040-03-21"), fern)
      == "later_sale: the sale from 2040-04-20 through 2040-04-22 "
        + "needs other discounts to end before 2040-03-21"
    expect accepted(extend(ann, fern, march, "2040-03-20"))
  })
}

test "an extension says which seasons it has just cost" with scenarios {
  with_store(() => {
    ann = sign_up("ann")
    moss = add_game(ann, [march_sale])
    add_season("Spring", ("2040-04-10", "2040-04-17"))
    expect extend(ann, moss, march, "2040-03-10").json_at("locked_out_of") == "[]"
    reply = extend(ann, moss, march, "2040-03-11")
    expect reply.int_at("locked_out_of.size") == 1
    expect reply.text_at("locked_out_of.0.name") == "Spring"
  })
}

test "a bundle's sale is extended through the bundle, in all of its games" with scenarios {
  with_store(() => {
    ann = sign_up("ann")
    (moss, fern) = (add_game(ann), add_game(ann))
    bundle = add_bundle(ann, [moss, fern], [march_sale])
    expect refusal(extend(ann, moss, march, "2040-03-14")) == "bundle_sale"
    expect accepted(extend(ann, bundle, march, "2040-03-14"))
    expect deal(ann.get("{bundle}/offers/us?day=2040-03-14")) == (3_000, 1_000)
    for game in [moss, fern] { expect only_window(ann, game) == "2040-04-14" }
  })
}

test "a bundle's extension is refused whole if one game stands in its way" with scenarios {
  with_store(() => {
    ann = sign_up("ann")
    (moss, fern) = (add_game(ann), add_game(ann))
    bundle = add_bundle(ann, [moss, fern], [march_sale])
    blocker = if each(true, false) { fern } else { moss }
    expect accepted(set_price(ann, blocker, "us", "2040-03-12", 1_500))
    expect not_eligible(extend(ann, bundle, march, "2040-03-14"), blocker)
      .starts_with("price_change")
    for game in [moss, fern] {
      expect ann.get(game).text_at("sales.0.last_day") == "2040-03-07"
    }
  })
}

test "an extension needs one of the developer's own sales, and a real date" with scenarios {
  with_store(() => {
    ann = sign_up("ann")
    moss = add_game(ann, [march_sale])
    expect extend(ann, moss, "2040-03-02", "2040-03-14").status() == 404
    expect extend(sign_up("bo"), moss, march, "2040-03-14").status() == 404
    expect extend(ann, add_bundle(ann, [moss, add_game(ann, [march_sale])]), march, "2040-03-14")
        .status()
      == 404
    expect extend(ann, moss, march, "2040-02-30").status() == 400
  })
}

test "a sale is extended under its own waits, whatever the store's have become" with scenarios {
  with_store(() => {
    ann = sign_up("ann")
    moss = add_game(ann, [march_sale])
    set_waits(launch: 90, increase: 90, discount: 10)
    expect accepted(extend(ann, moss, march, "2040-03-14"))
    expect ann.get(moss).json_at("sales.0.waiting_periods") == waits_json(30, 30, 30)
    expect accepted(set_price(ann, moss, "us", "2040-01-31", 2_500))
  })
}

test "a season's waits carry an extension to that season's end, and no further" with scenarios {
  with_winter(() => {
    moss = add_game(sign_up("ann"), [all_autumn])
    expect accepted(book(log_in("ann"), moss, (all_winter.0, "2040-12-20")))
    if each(true, false) {
      expect log_in("staff").delete(season_path("Winter")).status() == 204
      crash()
    }

    go_to(each("2040-12-15", "2040-12-20"))
    ann = log_in("ann")
    expect not_eligible(extend(ann, moss, all_winter.0, "2040-12-31"), moss)
      == "discount: there's a discount from 2040-11-23 through 2040-11-30, "
        + "and the sale's shorter waits don't cover the extra days, "
        + "so its wait would last until 2040-12-31"
    expect accepted(extend(ann, moss, all_winter.0, "2040-12-30"))
    expect refusal(extend(ann, moss, all_winter.0, "2040-12-31")) == "not_eligible"
  })
}

test "a sale that needed no season's help can leave it, and gets none afterwards" with scenarios {
  with_winter(() => {
    ann = sign_up("ann")
    (moss, fern) = (add_game(ann, [all_winter]), add_game(ann, [all_winter]))
    expect accepted(extend(ann, moss, all_winter.0, "2041-01-02"))
    expect ann.get(moss).json_at("sales.0.waiting_periods") == waits_json(30, 30, 30)
    expect last_days(ann, moss, season: 1) == "2040-11-16 2040-11-16 2040-12-16 2040-11-15"
    expect refusal(set_price(ann, moss, "us", "2040-11-17", 2_500)) == "invalidates_sale"
    expect book(ann, moss, all_autumn).text_at("cause") == "later_sale"
    expect accepted(set_price(ann, moss, "us", "2040-11-16", 2_500))

    go_to(all_winter.1)
    expect accepted(extend(log_in("ann"), fern, all_winter.0, "2041-01-02"))
  })
}

test "a sale isn't extended into a season that has forgiven it" with scenarios {
  with_winter(() => {
    ann = sign_up("ann")
    moss = add_game(ann, [("2040-12-01", "2040-12-07"), ("2040-12-20", "2040-12-22")])
    expect extend(ann, moss, "2040-12-01", "2040-12-16").text_at("cause") == "later_sale"
    expect accepted(extend(ann, moss, "2040-12-01", "2040-12-15"))
  })
}

test "of an extension and a change that can't both stand, exactly one is accepted" with scenarios {
  is_price = each(true, false)
  with_store(() => {
    ann = sign_up("ann")
    (moss, fern) = (add_game(ann), add_game(ann))
    bundle = add_bundle(ann, [moss, fern], [march_sale])
    replies = simulate(only: [], () => tasks.map_index(2, i => {
      if i == 0 {
        extend(ann, bundle, march, "2040-03-14")
      } else if is_price {
        set_price(ann, fern, "us", "2040-03-12", 1_500)
      } else {
        book(ann, fern, ("2040-04-10", "2040-04-10"))
      }
    }))

    expect replies.count(accepted) == 1 and replies.any(reply => reply.status() == 409)
    expect (ann.get(moss).text_at("sales.0.last_day") == "2040-03-14") == accepted(replies[0])
  })
}

test "whatever fails, a bundle's sale is extended in all of its games or none" with scenarios {
  with_store(() => {
    ann = sign_up("ann")
    (moss, fern) = (add_game(ann), add_game(ann))
    bundle = add_bundle(ann, [moss, fern], [march_sale])
    reply = simulate(() => extend(ann, bundle, march, "2040-03-14"))
    expect ann.get(moss).json_at("sales") == ann.get(fern).json_at("sales")
    if reply.end is :status(200) { expect only_window(ann, moss) == "2040-04-14" }

    // A client that got no reply tries again.
    expect accepted(extend(ann, bundle, march, "2040-03-14"))
    expect only_window(ann, fern) == "2040-04-14"
  })
}

// The cause and the reason with which a change was refused for a sale on all of Summer.
fn harm_to_summer(reply: Reply) -> Text {
  expect refusal(reply) == "invalidates_sale"
  why = reply.text_at("message")
    .strip_prefix("that would invalidate the sale from 2040-06-24 through 2040-07-08: ")
  "{reply.text_at("cause")}: {why else panic("it names the sale")}"
}

test "no discount is said to have to wait until a day that a new sale wouldn't be told"
    with scenarios {
  own = "and this sale's own wait would last until 2040-07-01"
  usual = "so no discount may begin until 2040-07-01"

  // With the longest of these waits after the launch, a new sale is told to wait until 2041.
  (launch, increase, ending) =
    each((30, 30, usual), (30, 7, own), (30, 60, own), (60, 30, usual), (365, 30, own))
  with_store(() => {
    ann = sign_up("ann")
    moss = add_game(ann, [all_summer])
    set_waits(launch, increase, discount: 30)
    expect harm_to_summer(set_price(ann, moss, "us", "2040-06-01", 2_500))
      == "price_increase: the price in us rises on 2040-06-01, {ending}"

    set_waits(launch: 7, increase, discount: 30)
    expect harm_to_summer(launch_on(ann, moss, "2040-06-01"))
      == "launch: the launch is on 2040-06-01, {own}"
  })
}

// The cause and the message of what locks a product out of the first season.
fn locked_out_by(developer: TestClient, product: Str) -> Text {
  reply = developer.get("{product}/eligibility")
  ["cause", "message"].map(field => reply.text_at("seasons.0.locked_out_by.{field}")).join(": ")
}

test "an increase after a sale's first day is said to be partway through it" with scenarios {
  (region, rise) = each(
    ("us", "the price in us rises on 2040-07-08"),
    ("eu", "the first price in eu, on 2040-07-08, counts as an increase"),
  )
  why = "price_increase: {rise}, which can't be partway through a sale"
  with_two_regions(() => {
    add_season("Summer", all_summer)
    ann = sign_up("ann")
    (moss, fern, ivy) = (add_game(ann), add_game(ann, [all_summer]), add_game(ann))
    expect accepted(set_price(ann, moss, region, "2040-07-08", 2_500))
    expect not_eligible(book(ann, moss, all_summer), moss) == why
    expect locked_out_by(ann, moss) == why
    expect accepted(book(ann, moss, (all_summer.0, "2040-07-07")))

    expect harm_to_summer(set_price(ann, fern, region, "2040-07-08", 2_500)) == why

    expect accepted(set_price(ann, ivy, region, all_summer.0, 2_500))
    expect not_eligible(book(ann, ivy, all_summer), ivy)
      .ends_with("so no discount may begin until 2040-07-24")
  })
}

test "a sale that runs into a later one is told when it must end" with scenarios {
  with_store(() => {
    ann = sign_up("ann")
    moss = add_game(ann, [("2040-09-01", "2040-09-07")])
    named = "discount: there's a discount from 2040-09-01 through 2040-09-07"
    expect not_eligible(book(ann, moss, ("2040-09-01", "2040-09-03")), moss)
      == "{named}, so no discount may begin until 2040-10-08"

    // The day comes from the later sale's own wait.
    set_waits(launch: 30, increase: 30, discount: each(30, 7, 60))
    why = "{named}, so this sale must end before 2040-08-02"
    expect not_eligible(book(ann, moss, ("2040-08-25", "2040-09-01")), moss) == why
    add_season("Harvest", ("2040-08-25", "2040-09-01"))
    expect locked_out_by(ann, add_bundle(ann, [add_game(ann), moss])) == why

    expect refusal(book(ann, moss, ("2040-07-25", "2040-08-02"))) == "not_eligible"
    expect accepted(book(ann, moss, ("2040-07-25", "2040-08-01")))
  })
}

test "a sale that's extended past its season shows the waits that it's then held to"
    with scenarios {
  with_winter(() => {
    ann = sign_up("ann")
    games = [add_game(ann), add_game(ann)]
    bundle = add_bundle(ann, games)
    (product, listings): (Text, List<Text>) = if each(true, false) {
      (games[0], [games[0]])
    } else {
      (bundle, games + ["{bundle}/sales"])
    }

    expect accepted(book(ann, product, (all_winter.0, "2040-12-20")))
    expect accepted(extend(ann, product, all_winter.0, all_winter.1))
    for path in listings {
      expect ann.get(path).json_at("sales.0.waiting_periods") == winter_waits
    }

    expect accepted(extend(ann, product, all_winter.0, "2040-12-31"))
    if each(true, false) { crash() }

    for path in listings {
      expect ann.get(path).json_at("sales.0.waiting_periods") == waits_json(30, 30, 30)
    }

    late = set_price(ann, games[0], "us", "2040-11-17", 2_500)
    expect refusal(late) == "invalidates_sale"
    expect late.text_at("message").ends_with("this sale's own wait would last until 2040-12-17")
    expect accepted(set_price(ann, games[0], "us", "2040-11-16", 2_500))
  })
}
