// The words in which a refusal, or a lost season, gives its reason.
import server/scenarios { Reply, TestClient }
import ../main {
  accepted, add_bundle, add_game, add_season, add_weekend_and_new_year, all_autumn, all_summer,
  book, extend, go_to, launch_on, log_in, march, march_sale, not_eligible, post_game, post_season,
  refusal, set_price, set_region, set_waits, sign_up, today, with_store, with_two_regions,
  with_winter,
}

with scenarios

// The cause and the reason with which a change was refused for a sale on all of Summer.
fn harm_to_summer(reply: Reply) -> Text {
  expect refusal(reply) == "invalidates_sale"
  why = reply.text_at("message")
    .strip_prefix("that would invalidate the sale from 2040-06-24 through 2040-07-08: ")
  "{reply.text_at("cause")}: {why else panic("it names the sale")}"
}

// The cause and the message of what locks a product out of the first season.
fn locked_out_by(developer: TestClient, product: Str) -> Text {
  reply = developer.get("{product}/eligibility")
  ["cause", "message"].map(field => reply.text_at("seasons.0.locked_out_by.{field}")).join(": ")
}

test "a refusal doesn't say that a price changes or rises when it doesn't" {
  with_store(() => {
    ann = sign_up("ann")
    moss = add_game(ann)

    // The increase is brought forward, but its first date hasn't been canceled.
    for date in ["2040-07-01", "2040-05-25"] {
      expect accepted(set_price(ann, moss, "us", date, 2_500))
    }

    repeated = book(ann, moss, all_summer)
    expect repeated.text_at("cause") == "price_change"
    expect repeated.text_at("message")
      == "the same price in us is set again on 2040-07-01, which can't be partway through a sale"
    expect accepted(ann.delete("{moss}/prices/us/2040-07-01"))

    set_region("jp", "JPY", lookback_days: 7)
    expect accepted(set_price(ann, moss, "jp", "2040-06-01", 300))
    first = book(ann, moss, all_summer)
    expect first.text_at("cause") == "price_increase"
    expect first.text_at("message")
      == "the first price in jp, on 2040-06-01, counts as an increase, "
        + "so no discount may begin until 2040-07-01"
  })
}

test "an increase after a sale's first day is said to be partway through it" {
  (region, rise) = each(
    ("us", "the price in us rises on 2040-07-08"),
    ("eu", "the first price in eu, on 2040-07-08, counts as an increase"),
  )
  why = "price_increase: {rise}, which can't be partway through a sale"
  with_two_regions(() => {
    add_season("Summer", all_summer)
    ann = sign_up("ann")
    (moss, fern, ivy) = (add_game(ann), add_game(ann, [all_summer]), add_game(ann))
    expect accepted(set_price(ann, moss, region, "2040-07-08", 2_500))
    expect not_eligible(book(ann, moss, all_summer), moss) == why
    expect locked_out_by(ann, moss) == why
    expect accepted(book(ann, moss, (all_summer.0, "2040-07-07")))

    expect harm_to_summer(set_price(ann, fern, region, "2040-07-08", 2_500)) == why

    expect accepted(set_price(ann, ivy, region, all_summer.0, 2_500))
    expect not_eligible(book(ann, ivy, all_summer), ivy)
      .ends_with("so no discount may begin until 2040-07-24")
  })
}

test "a sale that runs into a later one is told when it must end" {
  with_store(() => {
    ann = sign_up("ann")
    moss = add_game(ann, [("2040-09-01", "2040-09-07")])
    named = "discount: there's a discount from 2040-09-01 through 2040-09-07"
    expect not_eligible(book(ann, moss, ("2040-09-01", "2040-09-03")), moss)
      == "{named}, so no discount may begin until 2040-10-08"

    // The day comes from the later sale's own wait.
    set_waits(launch: 30, increase: 30, discount: each(30, 7, 60))
    why = "{named}, so this sale must end before 2040-08-02"
    expect not_eligible(book(ann, moss, ("2040-08-25", "2040-09-01")), moss) == why
    add_season("Harvest", ("2040-08-25", "2040-09-01"))
    expect locked_out_by(ann, add_bundle(ann, [add_game(ann), moss])) == why

    expect refusal(book(ann, moss, ("2040-07-25", "2040-08-02"))) == "not_eligible"
    expect accepted(book(ann, moss, ("2040-07-25", "2040-08-01")))
  })
}

test "no reason says that a discount has to wait longer than a season lets it" {
  with_winter(() => {
    ann = sign_up("ann")
    add_weekend_and_new_year()
    (moss, fern) = (add_game(ann, [all_autumn]), add_game(ann, [("2040-12-31", "2040-12-31")]))
    why = "there's a discount from 2040-11-23 through 2040-11-30, "
      + "so no discount may begin until 2040-12-16, "
      + "and before 2040-12-31 only one wholly within a season whose waits allow it"
    expect book(ann, moss, ("2040-12-16", "2040-12-31")).text_at("message") == why
    expect set_price(ann, fern, "us", "2040-12-02", 2_500).text_at("message")
      == "that would invalidate the sale from 2040-12-31 through 2040-12-31: "
        + "the price in us rises on 2040-12-02, "
        + "and this sale's own wait would last until 2041-01-01"

    go_to("2040-12-01")
    reply = log_in("ann").get("{moss}/eligibility")
    expect reply.text_at("next_eligible_day") == "2040-12-16"
    expect reply.text_at("waiting_for.message") == why
    expect reply.text_at("seasons.2.locked_out_by.message") == why
  })
}

test "no discount is said to have to wait until a day that a new sale wouldn't be told" {
  own = "and this sale's own wait would last until 2040-07-01"
  usual = "so no discount may begin until 2040-07-01"

  // With the longest of these waits after the launch, a new sale is told to wait until 2041.
  (launch, increase, ending) =
    each((30, 30, usual), (30, 7, own), (30, 60, own), (60, 30, usual), (365, 30, own))
  with_store(() => {
    ann = sign_up("ann")
    moss = add_game(ann, [all_summer])
    set_waits(launch, increase, discount: 30)
    expect harm_to_summer(set_price(ann, moss, "us", "2040-06-01", 2_500))
      == "price_increase: the price in us rises on 2040-06-01, {ending}"

    set_waits(launch: 7, increase, discount: 30)
    expect harm_to_summer(launch_on(ann, moss, "2040-06-01"))
      == "launch: the launch is on 2040-06-01, {own}"
  })
}

test "a sale that runs into several later ones is told of the one that lasts longest" {
  with_store(() => {
    set_waits(launch: 30, increase: 30, discount: 7)
    ann = sign_up("ann")
    moss = add_game(ann, [("2040-09-01", "2040-09-03"), ("2040-09-15", "2040-09-17")])
    expect not_eligible(book(ann, moss, ("2040-08-20", "2040-09-16")), moss)
      == "discount: there's a discount from 2040-09-15 through 2040-09-17, "
        + "so this sale must end before 2040-09-08"
    expect not_eligible(book(ann, moss, ("2040-08-20", "2040-09-07")), moss)
      == "discount: there's a discount from 2040-09-01 through 2040-09-03, "
        + "so this sale must end before 2040-08-25"
    expect book(ann, moss, ("2040-08-20", "2040-08-25")).text_at("cause") == "later_sale"
    expect accepted(book(ann, moss, ("2040-08-20", "2040-08-24")))
  })
}

test "a refusal names a game only if that game stands in the way" {
  with_store(() => {
    ann = sign_up("ann")
    moss = add_game(ann, [march_sale])
    for reply in [set_price(ann, moss, "us", today, 2_500), launch_on(ann, moss, today)] {
      expect refusal(reply) == "too_late" and "/games/{reply.text_at("game")}" == moss
    }

    for (reply, code) in [
      (post_game(ann, "2027-02-28"), "too_late"),
      (post_season(log_in("staff"), "Now", (today, today)), "too_late"),
      (extend(ann, moss, march, "2040-03-06"), "too_short"),
      (extend(ann, moss, march, "2040-03-31"), "too_long"),
      (book(ann, moss, ("2040-03-05", "2040-04-30")), "too_long"),
    ] {
      expect refusal(reply) == code and not reply.body.contains(`"game"`)
    }
  })
}
