// What a developer is told of eligible dates, of seasons, and of the last day for each change.
import server/scenarios
import ../main {
  accepted, add_bundle, add_game, add_season, all_autumn, all_summer, book, go_to, last_days,
  log_in, post_season, refusal, set_price, set_waits, sign_up, today, us_and_eu, with_store,
  with_summer, with_two_regions, with_winter,
}

with scenarios

const may_sale = ("2040-05-20", "2040-05-30")
const april_sale = ("2040-04-10", "2040-04-25")

test "a developer is told the eligible dates, and what they're waiting for" {
  with_store(() => {
    ann = sign_up("ann")
    (moss, fern) = (add_game(ann, launch_day: today), add_game(ann, launch_day: today))
    bundle = add_bundle(ann, [moss, fern])
    expect accepted(set_price(ann, fern, "us", "2027-03-10", 2_500))
    expect accepted(book(ann, moss, ("2027-06-24", "2027-07-08")))
    expect ann.get("{moss}/eligibility").text_at("next_eligible_day") == "2027-03-31"

    reply = ann.get("{bundle}/eligibility")
    expect reply.text_at("waiting_for.cause") == "price_increase"
    expect reply.json_at("windows")
      == `[{"first_day":"2027-04-09","last_day":"2027-05-24"},`
        + `{"first_day":"2027-08-08","last_day":null}]`

    go_to("2027-04-08")
    expect log_in("ann").get("{bundle}/eligibility").json_at("waiting_for") == "null"
  })
}

test "a change says which seasons it has just cost" {
  with_two_regions(() => {
    ann = sign_up("ann")
    (moss, fern) = (add_game(ann, prices: us_and_eu), add_game(ann))
    bundle = add_bundle(ann, [moss, fern])
    summer = post_season(log_in("staff"), "Summer", all_summer).text_at("id")
    expect set_price(ann, fern, "us", "2040-05-25", 2_500).json_at("locked_out_of") == "[]"
    expect set_price(ann, moss, "us", "2040-06-23", 2_500).text_at("locked_out_of.0.id") == summer
    expect set_price(ann, moss, "eu", "2040-06-23", 2_500).json_at("locked_out_of") == "[]"

    // Only one of the bundle's games had the season left to lose.
    expect accepted(ann.delete("{fern}/prices/us/2040-05-25"))
    expect book(ann, bundle, ("2040-05-30", "2040-06-01")).text_at("locked_out_of.0.name")
      == "Summer"
  })
}

test "an increase costs a season by that season's own waits" {
  with_winter(() => {
    ann = sign_up("ann")
    (moss, fern, ivy) = (add_game(ann), add_game(ann), add_game(ann))
    in_time = set_price(ann, moss, "us", "2040-11-26", 2_500)
    expect in_time.int_at("locked_out_of.size") == 1
    expect in_time.text_at("locked_out_of.0.name") == "Autumn"

    expect set_price(ann, fern, "us", "2040-11-27", 2_500).int_at("locked_out_of.size") == 2
    expect ann.get("{fern}/eligibility").json_at("windows")
      == `[{"first_day":"2040-02-09","last_day":"2040-11-26"},`
        + `{"first_day":"2040-12-17","last_day":"2040-12-30"},`
        + `{"first_day":"2040-12-27","last_day":null}]`

    expect accepted(set_price(ann, ivy, "us", "2040-12-01", 2_500))
    planned = ann.get("{ivy}/planned-changes")
    expect planned.text_at("changes.1.next_season.name") == "Winter"
    expect planned.text_at("changes.1.next_season.last_day") == "2040-11-26"
    expect planned.json_at("changes.1.next_season.is_too_late") == "true"
  })
}

test "a developer is told the last days before a season, and why they're locked out" {
  with_store(() => {
    ann = sign_up("ann")
    moss = add_game(ann)
    set_waits(launch: 30, increase: 20, discount: 10)
    add_season("Summer", all_summer)
    expect ann.get("{moss}/eligibility").json_at("seasons.0.last_day_for")
      == `{"launch":"2040-05-25","price_increase":"2040-06-04",`
        + `"other_price_change":"2040-06-24","discount_end":"2040-06-13"}`

    expect accepted(set_price(ann, moss, "us", "2040-06-05", 2_500))
    expect ann.get("{moss}/eligibility").text_at("seasons.0.locked_out_by.cause")
      == "price_increase"

    expect accepted(set_price(ann, moss, "us", "2040-06-04", 2_500))
    expect ann.get("{moss}/eligibility").text_at("seasons.0.status") == "eligible"
    expect accepted(book(ann, moss, all_summer))
    expect ann.get("{moss}/eligibility").text_at("seasons.0.status") == "booked"
  })
}

test "a season's last day for an increase isn't one that an earlier sale refuses" {
  with_summer(() => {
    ann = sign_up("ann")
    moss = add_game(ann, [may_sale])
    expect last_days(ann, moss) == "2040-04-20 2040-04-20 2040-06-24 2040-06-09"
    expect ann.get("{moss}/eligibility").json_at("seasons.0.enter_by")
      == `{"price_increase":"2040-04-19","other_price_change":"2040-06-23"}`
    expect refusal(set_price(ann, moss, "us", "2040-04-21", 2_500)) == "invalidates_sale"
    expect accepted(set_price(ann, moss, "us", "2040-04-20", 2_500))
    expect ann.get("{moss}/eligibility").text_at("seasons.0.status") == "eligible"
  })
}

test "a season's last days suit every sale of every game in the product" {
  with_summer(() => {
    ann = sign_up("ann")
    (moss, fern) = (add_game(ann, [may_sale]), add_game(ann, [april_sale]))
    expect last_days(ann, fern) == "2040-03-11 2040-05-25 2040-06-24 2040-06-09"
    for both in [add_bundle(ann, [moss, fern]), add_game(ann, [april_sale, may_sale])] {
      expect last_days(ann, both) == "2040-03-11 2040-03-11 2040-06-24 2040-06-09"
    }
  })
}

test "a season's last days allow for the sale that locks a game out of it" {
  with_summer(() => {
    ann = sign_up("ann")
    moss = add_game(ann, [("2040-06-20", "2040-06-26")])
    expect ann.get("{moss}/eligibility").text_at("seasons.0.status") == "locked_out"
    expect last_days(ann, moss) == "2040-05-21 2040-05-21 2040-06-20 2040-06-09"
  })
}

test "a season's last days count back by its own waits" {
  with_winter(() => {
    ann = sign_up("ann")
    moss = add_game(ann)
    expect last_days(ann, moss, season: 1) == "2040-12-09 2040-11-26 2040-12-16 2040-12-15"
    expect ann.get("{moss}/eligibility").json_at("seasons.1.enter_by")
      == `{"price_increase":"2040-11-25","other_price_change":"2040-12-15"}`
    expect last_days(ann, add_game(ann, [all_autumn]), season: 1)
      == "2040-10-24 2040-10-24 2040-12-16 2040-12-15"
  })
}

test "a developer is told to enter a price today, or that it's already too late" {
  (begins, last_day, enter_by) =
    each(("2027-04-01", "2027-03-02", `"2027-03-01"`), ("2027-03-31", "2027-03-01", "null"))
  with_summer(() => {
    ann = sign_up("ann")
    add_season("Spring", (begins, "2027-04-07"))
    moss = add_game(ann, launch_day: today)
    reply = ann.get("{moss}/eligibility")
    expect reply.text_at("seasons.0.last_day_for.price_increase") == last_day
    expect reply.json_at("seasons.0.enter_by.price_increase") == enter_by

    raised = set_price(ann, moss, "us", last_day, 2_500)
    if enter_by == "null" {
      expect refusal(raised) == "too_late"
    } else {
      expect raised.json_at("locked_out_of") == "[]"
    }
  })
}

test "a planned increase has a last day for the next sale, and one for the next season" {
  with_store(() => {
    ann = sign_up("ann")
    moss = add_game(ann, launch_day: today)
    add_season("Summer", all_summer)
    expect accepted(book(ann, moss, ("2040-10-01", "2040-10-07")))
    expect accepted(set_price(ann, moss, "us", "2040-05-26", 2_500))

    reply = ann.get("{moss}/planned-changes")
    expect reply.int_at("changes.size") == 1 and reply.text_at("changes.0.kind") == "price_increase"
    expect reply.text_at("changes.0.last_day") == "2040-09-01"
    expect reply.text_at("changes.0.next_season.last_day") == "2040-05-25"
    expect reply.json_at("changes.0.next_season.is_too_late") == "true"

    // It's put off by setting the same price later, and then canceling the first.
    expect accepted(set_price(ann, moss, "us", "2040-09-01", 2_500))
    expect accepted(ann.delete("{moss}/prices/us/2040-05-26"))
    expect accepted(set_price(ann, moss, "us", "2040-09-02", 2_500))
    expect refusal(ann.delete("{moss}/prices/us/2040-09-01")) == "invalidates_sale"
  })
}

test "a planned change's last day for a season isn't one that a sale refuses" {
  (sale, last_day, for_summer) = each(
    (may_sale, "2040-04-20", ["2040-04-20", "2040-04-20"]),
    (april_sale, "2040-03-11", ["2040-03-11", "2040-05-25"]),
  )
  with_summer(() => {
    ann = sign_up("ann")
    moss = add_game(ann, [sale])
    expect accepted(set_price(ann, moss, "us", "2040-02-01", 2_500))

    // The game's first price is dated today, so it isn't among these.
    reply = ann.get("{moss}/planned-changes")
    for at, kind in ["launch", "price_increase"] {
      expect reply.text_at("changes.{at}.kind") == kind
      expect reply.text_at("changes.{at}.last_day") == last_day
      expect reply.text_at("changes.{at}.next_season.name") == "Summer"
      expect reply.text_at("changes.{at}.next_season.last_day") == for_summer[at]
      expect reply.json_at("changes.{at}.next_season.is_too_late") == "false"
    }

    expect accepted(set_price(ann, moss, "us", for_summer[1], 2_500))
    expect accepted(ann.delete("{moss}/prices/us/2040-02-01"))
    expect ann.get("{moss}/eligibility").text_at("seasons.0.status") == "eligible"
  })
}
