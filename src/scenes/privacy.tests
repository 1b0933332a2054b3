// What outsiders can learn or change. Most of these tests find each route by themselves.
import server/access_test { Customer }
import server/request_search
import server/scenarios { Reply, TestClient, anonymous }
import server/two_worlds
import ../main {
  accepted, add_bundle, add_game, add_season, book, extend, go_to, launch_on, log_in, post_bundle,
  post_game, set_price, set_region, set_waits, sign_up, today, us_and_eu, waits_json, waits_of,
  with_store, with_two_regions,
}

with scenarios

// All that Bo and a stranger are told when they ask about these products, or try to change them.
fn told_to_outsiders(bo: TestClient, products: [Text]) -> List<Text> {
  var replies = List<Reply>()
  for client in [bo, anonymous()] {
    for path in products {
      for region in ["us", "eu", "jp"] {
        for query in ["", "?day=2027-03-03"] {
          replies.push(client.get("/store/{region}{path}{query}"))
        }

        replies.push(client.get("{path}/offers/{region}?day=2027-03-03"))
        replies.push(client.get("{path}/timeline/{region}"))
        replies.push(set_price(client, path, region, "2027-03-03", 9_000))
        replies.push(client.delete("{path}/prices/{region}/2027-03-03"))
      }

      for rest in ["", "/sales", "/eligibility", "/planned-changes"] {
        replies.push(client.get("{path}{rest}"))
      }

      replies.push(book(client, path, ("2027-03-03", "2027-03-03")))
      replies.push(extend(client, path, "2027-03-03", "2027-03-10"))
      replies.push(client.delete("{path}/sales/2027-03-03"))
    }
  }

  replies.map(reply => "{reply.status()} {reply.body}")
}

// A season is the whole store's, so it's no part of any one developer's set-up. This one is soon
// enough for their plans to cost it.
fn with_festival(scene: fn()) {
  with_two_regions(() => {
    add_season("Festival", ("2027-08-10", "2027-08-20"))
    scene()
  })
}

// Creates one developer. The tests below find each route by themselves. If one of them can't make a
// request work, send that route one here.
fn set_up_customer(name: Str) -> Customer {
  (developer, spare) = (sign_up(name), log_in(name))
  one = add_game(developer, launch_day: "2027-03-02", prices: us_and_eu, title: "{name} one")
  expect accepted(launch_on(developer, one, "2027-03-02"))
  for date in ["2027-08-01", "2027-09-01"] {
    expect accepted(set_price(developer, one, "us", date, 2_500))
  }

  expect accepted(developer.delete("{one}/prices/us/2027-09-01"))
  for date in ["2027-04-01", "2027-06-01"] { expect accepted(book(developer, one, (date, date))) }
  expect accepted(developer.delete("{one}/sales/2027-06-01"))
  pair = ["two", "three"].map(number => {
    add_game(developer, launch_day: today, prices: us_and_eu, title: "{name} {number}")
  })

  bundle = add_bundle(developer, pair, title: "{name} pair")
  for date in ["2027-04-01", "2027-06-01"] {
    expect accepted(book(developer, bundle, (date, date)))
  }

  expect accepted(developer.delete("{bundle}/sales/2027-06-01"))
  for path in [one, bundle] {
    expect accepted(extend(developer, path, "2027-04-01", "2027-04-02"))
    expect developer.get("{path}/offers/us?day=2027-04-01").status() == 200
  }

  for path in [pair[0], bundle] { expect developer.get("/store/us{path}").status() == 200 }

  expect developer.get("{one}/timeline/us").status() == 200
  staff = log_in("staff")
  expect accepted(staff.put(waits_of("Festival"), waits_json(7, 7, 7)))
  Customer {
    people: [developer],
    leavers: [(spare, spare.new_request("POST", "/logout", ""))],
    staff: [staff],
    staff_only: [
      "PUT /regions/:code",
      "PUT /waiting-periods",
      "PUT /longest-sale",
      "POST /seasons",
      "DELETE /seasons/:id",
      "PUT /seasons/:id/waiting-periods",
      "DELETE /seasons/:id/waiting-periods",
    ],
  }
}

// Every word in the scene is tried in every input of every route, so it reuses a few.
test "nobody else can tell that Ann has an unreleased game" {
  set_time_limit(15m)
  two_worlds.run(with_store, worlds => {
    (ann, bo) = (sign_up("ann"), sign_up("bo"))
    id = worlds
      .secretly(
        owner: ann,
        outsiders: [bo, anonymous()],
        () => post_game(ann, "2028-01-01", [("us", 30)], title: "us"),
      )
      .text_at("id")

    _ = book(bo, "/games/{id}", ("2028-01-01", "2028-01-01"))
    _ = launch_on(bo, "/games/{id}", "2028-01-01")
    _ = post_bundle(bo, ["/games/{id}", "/games/us"], title: "us")
  })
}

// The plans begin tomorrow, which is the likeliest day to leak. With a bundle too, this would be at
// the harness's limit on its requests, so the next two tests cover bundles.
test "nobody else can tell what's coming for a game that's in the shop window" {
  set_time_limit(15m)
  two_worlds.run(with_store, worlds => {
    set_waits(launch: 0, increase: 0, discount: 0)
    (ann, bo) = (sign_up("ann"), sign_up("bo"))
    game = add_game(ann, launch_day: today, prices: [("us", 30)], title: "us")
    _ = worlds.secretly(owner: ann, outsiders: [bo], () => {
      expect accepted(set_price(ann, game, "us", "2027-03-02", 0))
      book(ann, game, ("2027-03-02", "2027-03-02"), 30)
    })

    _ = book(bo, game, ("2027-03-02", "2027-03-02"), 30)
    _ = launch_on(bo, game, "2027-03-02")
    _ = post_bundle(bo, [game, "/games/us"], title: "us")
  })
}

test "nobody else can tell that a bundle has a sale coming" {
  set_time_limit(15m)
  two_worlds.run(with_store, worlds => {
    (ann, bo) = (sign_up("ann"), sign_up("bo"))
    games =
      List.filled_by(2, _ => add_game(ann, launch_day: today, prices: [("us", 30)], title: "us"))
    bundle = add_bundle(ann, games, title: "us")
    _ = worlds.secretly(
      owner: ann,
      outsiders: [bo],
      () => book(ann, bundle, ("2028-01-01", "2028-01-01"), 30),
    )

    _ = bo.get("/store/us{bundle}")
    _ = launch_on(bo, games[0], "2028-01-01")
  })
}

test "what's planned for tomorrow changes nothing that outsiders are told today" {
  with_two_regions(() => {
    set_waits(launch: 0, increase: 0, discount: 0)
    set_region("jp", "JPY", lookback_days: 7)
    (ann, bo) = (sign_up("ann"), sign_up("bo"))
    moss = add_game(ann, launch_day: today, prices: us_and_eu)
    fern = add_game(ann, launch_day: today, prices: us_and_eu)
    bundle = add_bundle(ann, [moss, fern])

    // A saving is only shown during a sale, so there's one today in two of the runs.
    if each<Text?>(none, moss, bundle) is some(path) {
      expect accepted(book(ann, path, ("2027-03-02", "2027-03-02")))
    }

    go_to("2027-03-03", early_by: 10m)
    told = told_to_outsiders(bo, [moss, fern, bundle])
    expect told.count(reply => reply.starts_with("200")) == 24

    for game in [moss, fern] {
      for (region, amount) in [("us", 100), ("eu", 5_000), ("jp", 300)] {
        expect accepted(set_price(ann, game, region, "2027-03-03", amount))
      }
    }

    expect accepted(book(ann, each(moss, bundle), ("2027-03-03", "2027-03-09")))
    expect told_to_outsiders(bo, [moss, fern, bundle]) == told
  })
}

test "each route keeps developers apart" {
  set_time_limit(5m)
  access_test.run(with_festival, set_up_customer, [
    :shared("/store/*"),
    :shared_reply("GET /seasons"),
  ])
}

// This sends thousands of generated requests, and fails if one breaks `State.rules`, causes a
// panic or gets a 500.
test "no sequence of requests breaks a rule" (seed: request_search.Seed) {
  request_search.run(with_festival, seed, set_up_customer)
}
