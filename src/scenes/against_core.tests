// Takes the steps of a plan through the server and the core, and compares their answers.
import time
import server/scenarios { TestClient }
import ../main {
  accepted, add_season, book, extend, go_to, log_in, refusal, set_longest_sale, set_price,
  set_waits, sign_up, with_two_regions,
}
import ../model { GameNumber }
import ../served { Served }
import ../world { Step }

with scenarios

// Too few to reach the limit on seasons, which the core doesn't have and another test covers.
type Steps = List<Step> where it.size <= 80

fn serve_steps(developer: TestClient, steps: [Step]) -> Served {
  var server = Served(log_in("staff"), developer)
  for step in steps {
    before = server.world.today
    server.take_step(step)
    if server.world.today > before { go_to(served.date(server.world.today)) }
  }

  server
}

// Takes the steps, and then compares the server's answers with the core's on each day that's left.
fn compare_with_core(steps: [Step]) {
  with_two_regions(() => {
    var server = serve_steps(sign_up("ann"), steps)
    server.check()
    for _ in server.world.today..24 {
      server.take_step(:next_day)
      go_to(served.date(server.world.today))
      server.check()
    }
  })
}

test "the server's replies agree with the core" (steps: Steps) {
  set_time_limit(5m)
  compare_with_core(steps)
}

// Few generated runs reach all of this: seasons that overlap, or end the day after a change, a
// bundle's sale that's withdrawn on its first day, and sales that follow a cheaper day.
test "the server's replies agree with the core on a busy plan" {
  compare_with_core([
    :add_season(first: 8, more_days: 3),
    :add_season(first: 9, more_days: 0),
    :add_season(first: 1, more_days: 0),
    :set_price(0, :us, 1, level: 3),
    :set_price(0, :eu, 2, level: 1),
    :set_price(1, :eu, 2, level: 1),
    :set_price(1, :us, 6, level: 0),
    :cancel_price(1, :us, 6),
    :move_launch(1, 3),
    :book(:bundle, first: 5, more_days: 3, 30),
    :next_day,
    :next_day,
    :next_day,
    :next_day,
    :next_day,
    :withdraw(:bundle, 5),
    :set_price(1, :us, 6, level: 3),
    :book(:game(0), first: 14, more_days: 1, 20),
    :set_longest_sale(more_days: 0),
    :book(:game(0), first: 9, more_days: 1, 50),
    :book(:game(1), first: 11, more_days: 1, 50),
    :set_price(1, :us, 19, level: 0),
    :set_price(1, :us, 20, level: 1),
  ])
}

// Each of the seasons' waits makes a difference here, and one season lies within another.
test "the server's replies agree with the core when seasons have their own waits" {
  compare_with_core([
    :set_waits(launch: 3, increase: 3, discount: 3),
    :add_season(first: 5, more_days: 3),
    :add_season(first: 6, more_days: 1),
    :add_season(first: 10, more_days: 3),
    :set_season_waits(season: 1, launch: 1, increase: 2, discount: 0),
    :set_season_waits(season: 2, launch: 0, increase: 0, discount: 0),
    :set_season_waits(season: 3, launch: 0, increase: 0, discount: 1),
    :set_price(0, :us, 4, level: 3),
    :book(:game(1), first: 5, more_days: 3, 20),
    :set_price(1, :eu, 10, level: 1),
    :book(:bundle, first: 10, more_days: 1, 30),
    :book(:game(0), first: 6, more_days: 1, 50),
    :book(:game(0), first: 13, more_days: 0, 50),
    :remove_season_waits(season: 3),
  ])
}

// The bundle's sale can't leave its season, or be extended once it has been withdrawn. The second
// game's can leave, and is then held to the store's waits.
test "the server's replies agree with the core when sales are extended" {
  compare_with_core([
    :set_waits(launch: 3, increase: 3, discount: 3),
    :add_season(first: 5, more_days: 2),
    :set_season_waits(season: 0, launch: 0, increase: 0, discount: 0),
    :set_season_waits(season: 1, launch: 0, increase: 0, discount: 0),
    :book(:bundle, first: 5, more_days: 0, 30),
    :extend(:bundle, first: 5, last: 8),
    :extend(:game(0), first: 5, last: 6),
    :extend(:bundle, first: 5, last: 6),
    :book(:game(0), first: 12, more_days: 0, 20),
    :extend(:game(0), first: 12, last: 19),
    :book(:game(1), first: 22, more_days: 1, 50),
    :set_price(1, :us, 24, level: 0),
    :extend(:game(1), first: 22, last: 24),
    :cancel_price(1, :us, 24),
    :extend(:game(1), first: 22, last: 28),
    :set_price(1, :us, 21, level: 3),
    :next_day,
    :next_day,
    :next_day,
    :next_day,
    :next_day,
    :withdraw(:bundle, 5),
    :extend(:bundle, first: 5, last: 7),
  ])
}

// The price is above any that a step can set, or else is the one that's in force. So it can't turn
// a later one into an increase.
test "a developer who comes on the day that they're told to keeps the season" (
  steps: Steps,
  game: GameNumber,
  season: u8,
  is_increase: Bool,
) {
  set_time_limit(5m)
  with_two_regions(() => {
    ann = sign_up("ann")
    server = serve_steps(ann, steps)
    path = server.path(:game(game))
    told = ann.get("{path}/eligibility")
    at = "seasons.{season % told.int_at("seasons.size")}"
    kind = if is_increase { "price_increase" } else { "other_price_change" }
    last_day = told.text_at("{at}.last_day_for.{kind}")

    if told.json_at("{at}.enter_by.{kind}") != "null" {
      amount = if is_increase { 9_999 } else { server.price_in_force(game, last_day) }
      go_to(last_day, early_by: 10m)
      expect told.text_at("{at}.enter_by.{kind}") == "{time.date(Clock.now())}"
      reply = set_price(ann, path, "us", last_day, amount)
      expect accepted(reply) and not reply.contains(told.text_at("{at}.id"))
      go_to(last_day)
    }

    expect refusal(set_price(ann, path, "us", last_day, 9_999)) == "too_late"
  })
}
