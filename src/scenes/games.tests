// Adding a game, and planning its prices and its launch.
import tasks
import server/scenarios { Reply }
import ../main {
  accepted, add_game, all_summer, book, launch_on, only_window, post_game, refusal, set_price,
  set_region, sign_up, today, us_and_eu, with_store, with_two_regions,
}

with scenarios

// Whether a launch was refused because of this region's price on this date.
fn is_before_price(reply: Reply, region: Str, date: Str) -> Bool {
  refusal(reply) == "launch_price" and reply.text_at("message").contains("in {region} on {date}")
}

test "a developer adds games, and lists their own" {
  with_two_regions(() => {
    (ann, bo) = (sign_up("ann"), sign_up("bo"))
    (moss, _) = (add_game(ann, prices: us_and_eu), add_game(ann, title: "Fern"))
    expect ann.get(moss).json_at("prices.eu") == `[{"day":"2027-03-01","amount":1800}]`
    expect bo.get(moss).status() == 404
    expect bo.get("/games").int_at("games.size") == 0

    next = ann.get("/games?limit=1").text_at("next")
    expect ann.get("/games?from={next}").text_at("games.0.title") == "Fern"
  })
}

test "a new game needs a launch that isn't past, and prices in known regions" {
  with_two_regions(() => {
    ann = sign_up("ann")
    expect refusal(post_game(ann, "2027-02-28")) == "too_late"
    expect post_game(ann, "3000-01-01").status() == 400
    expect post_game(ann, today, [("us", 2_000), ("jp", 1_800)]).text_at("error")
      == "unknown_region"
    expect post_game(ann, today, [("us", 2_000), ("eu", -1)]).status() == 400
    expect post_game(ann, today, []).status() == 400
  })
}

test "a price is planned for a later day, in a known region" {
  with_store(() => {
    ann = sign_up("ann")
    moss = add_game(ann, launch_day: today)
    expect refusal(set_price(ann, moss, "us", "2027-03-01", 900)) == "too_late"
    expect set_price(ann, moss, "jp", "2027-03-02", 900).status() == 404
    expect set_price(ann, moss, "us", "9999-12-31", 900).status() == 404
    expect accepted(set_price(ann, moss, "us", "2027-03-02", 900))
    expect accepted(ann.delete("{moss}/prices/us/2027-03-02"))
    expect refusal(ann.delete("{moss}/prices/us/2027-03-01")) == "too_late"
    expect refusal(launch_on(ann, moss, "2027-05-25")) == "already_launched"
  })
}

test "a change that would invalidate an accepted sale is refused with the reason" {
  with_two_regions(() => {
    ann = sign_up("ann")
    moss = add_game(ann, launch_day: "2040-04-01", prices: us_and_eu)
    expect accepted(book(ann, moss, all_summer))
    plan = ann.get(moss).body

    late = set_price(ann, moss, "eu", "2040-05-26", 1_900)
    expect refusal(late) == "invalidates_sale" and late.text_at("cause") == "price_increase"
    expect late.text_at("message")
      == "that would invalidate the sale from 2040-06-24 through 2040-07-08: "
        + "the price in eu rises on 2040-05-26, so no discount may begin until 2040-06-25"
    expect set_price(ann, moss, "us", "2040-07-01", 900).text_at("cause") == "price_change"
    expect launch_on(ann, moss, "2040-05-26").text_at("cause") == "launch"
    expect ann.get(moss).body == plan

    expect accepted(set_price(ann, moss, "eu", "2040-05-25", 1_900))
    expect accepted(launch_on(ann, moss, "2040-05-25"))
  })
}

// With `only: []` there are no faults, and just the order of the server's tasks changes.
test "of a sale and an increase that can't both stand, exactly one is accepted" {
  with_store(() => {
    ann = sign_up("ann")
    moss = add_game(ann)
    replies = simulate(only: [], () => tasks.map_index(2, i => {
      if i == 0 {
        book(ann, moss, all_summer)
      } else {
        set_price(ann, moss, "us", "2040-06-01", 2_500)
      }
    }))

    expect replies.count(accepted) == 1 and replies.any(reply => reply.status() == 409)
  })
}

test "an earlier launch doesn't bring back a price that was corrected" {
  with_store(() => {
    ann = sign_up("ann")
    moss = add_game(ann, prices: [("us", 20)])
    expect accepted(set_price(ann, moss, "us", "2040-01-10", 2_000))
    plan = ann.get(moss).body
    expect is_before_price(launch_on(ann, moss, "2040-01-03"), "us", "2040-01-10")
    expect ann.get(moss).body == plan

    expect accepted(set_price(ann, moss, "us", "2040-01-03", 2_000))
    expect is_before_price(launch_on(ann, moss, "2040-01-03"), "us", "2040-01-10")

    expect accepted(ann.delete("{moss}/prices/us/2040-01-10"))
    expect accepted(launch_on(ann, moss, "2040-01-03"))
    timeline = ann.get("{moss}/timeline/us")
    expect timeline.int_at("periods.size") == 1 and timeline.int_at("periods.0.price") == 2_000
    expect timeline.text_at("periods.0.first_day") == "2040-01-03"
    expect only_window(ann, moss) == "2040-02-02"
  })
}

test "an earlier launch passes no region's price, even if it had been put off" {
  with_store(() => {
    set_region("jp", "JPY", lookback_days: 30)
    ann = sign_up("ann")
    moss = add_game(ann)
    expect accepted(set_price(ann, moss, "jp", "2040-01-05", 300))
    expect accepted(set_price(ann, moss, "us", "2040-01-11", 2_500))

    expect refusal(launch_on(ann, moss, "2027-03-01")) == "too_late"
    expect is_before_price(launch_on(ann, moss, "2040-01-04"), "jp", "2040-01-05")
    for date in ["2040-01-05", "2040-01-20"] { expect accepted(launch_on(ann, moss, date)) }
    expect is_before_price(launch_on(ann, moss, "2040-01-10"), "us", "2040-01-11")
  })
}
