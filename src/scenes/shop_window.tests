// What a product costs on a day, and the saving that it advertises.
import server/scenarios { anonymous, kill, start, wait }
import ../main {
  accepted, add_bundle, add_game, all_summer, book, deal, go_to, march_sale, set_price, set_region,
  sign_up, today, us_and_eu, with_store, with_two_regions,
}

with scenarios

test "a game is in the shop window from its launch" {
  with_store(() => {
    window = "/store/us{add_game(sign_up("ann"), launch_day: "2027-03-02")}"
    hidden = anonymous().get(window)
    expect hidden.status() == 404 and hidden.body == anonymous().get("/store/us/games/x").body
    go_to("2027-03-02")
    expect anonymous().get(window).int_at("price") == 2_000
  })
}

test "an offer starts and ends by the clock, even while the server is down" {
  with_store(() => {
    ann = sign_up("ann")
    moss = add_game(ann, launch_day: today)
    expect accepted(book(ann, moss, ("2027-04-10", "2027-04-12")))
    expect ann.get("{moss}/timeline/us").json_at("periods.1")
      == `{"first_day":"2027-04-10","last_day":"2027-04-12","price":1500,"is_sale":true,`
        + `"lowest_recent_price":2000,"saving":{"amount":500,"percent":25}}`
    window = "/store/us{moss}"

    go_to("2027-04-10", early_by: 5s)
    expect anonymous().get(window).int_at("price") == 2_000
    wait(5s)
    expect anonymous().get(window).body
      == `{"day":"2027-04-10","currency":"USD","price":1500,"lowest_recent_price":2000,`
        + `"lookback_days":30,"sale_last_day":"2027-04-12","saving":{"amount":500,"percent":25}}`

    go_to("2027-04-13", early_by: 5s)
    expect anonymous().get(window).int_at("saving.amount") == 500
    kill()
    wait(5s)
    start([])
    expect anonymous().get(window).body
      == `{"day":"2027-04-13","currency":"USD","price":2000,"lowest_recent_price":1500,`
        + `"lookback_days":30,"sale_last_day":null,"saving":null}`
  })
}

test "each region measures a saving over its own lookback period" {
  with_two_regions(() => {
    ann = sign_up("ann")
    moss = add_game(ann, prices: us_and_eu)
    bundle = add_bundle(ann, [moss, add_game(ann, prices: us_and_eu)])
    expect accepted(book(ann, moss, ("2040-04-01", "2040-04-01"), percent: 20))
    expect accepted(book(ann, bundle, ("2040-05-15", "2040-05-20"), percent: 50))
    expect ann.get("{bundle}/offers/us?day=2040-05-20").json_at("saving")
      == `{"amount":2000,"percent":50}`
    expect ann.get("{bundle}/offers/eu?day=2040-05-20").json_at("saving")
      == `{"amount":1440,"percent":44}`
    expect ann.get("{moss}/offers/eu?day=2040-05-20").int_at("price") == 1_800

    go_to("2040-05-15")
    expect anonymous().get("/store/eu{bundle}").int_at("lowest_recent_price") == 3_240
  })
}

test "a new lookback period applies to a sale that's running" {
  with_store(() => {
    window = "/store/us{add_game(sign_up("ann"), [march_sale, ("2040-04-10", "2040-04-15")])}"
    go_to("2040-04-12")
    expect deal(anonymous().get(window)) == (1_500, 500)
    set_region("us", "USD", lookback_days: 33)
    expect deal(anonymous().get(window)) == (1_500, 500)

    set_region("us", "USD", lookback_days: 34)
    offer = anonymous().get(window)
    expect deal(offer) == (1_500, none) and offer.int_at("lowest_recent_price") == 1_500
  })
}

test "a cut changes an accepted sale's price, and adds to its saving if it's on the first day" {
  with_store(() => {
    ann = sign_up("ann")
    moss = add_game(ann, [all_summer])
    first_day = "{moss}/offers/us?day={all_summer.0}"
    expect accepted(set_price(ann, moss, "us", "2040-06-10", 1_000))
    early = ann.get(first_day)
    expect deal(early) == (750, 250) and early.int_at("saving.percent") == 25

    expect accepted(ann.delete("{moss}/prices/us/2040-06-10"))
    expect accepted(set_price(ann, moss, "us", all_summer.0, 1_000))
    late = ann.get(first_day)
    expect deal(late) == (750, 1_250) and late.int_at("saving.percent") == 62
  })
}
