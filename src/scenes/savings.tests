// The least discount that shows a saving, which a season has as its `percent_for_saving`.
import server/scenarios { TestClient }
import ../main {
  accepted, add_bundle, add_game, all_autumn, all_winter, book, set_price, set_region, sign_up,
  with_winter,
}

with scenarios

fn percents_for_winter(developer: TestClient, product: Str) -> Text {
  developer.get("{product}/eligibility").json_at("seasons.1.percent_for_saving")
}

test "a developer is told the least discount that shows a saving" {
  with_winter(() => {
    ann = sign_up("ann")
    expect percents_for_winter(ann, add_game(ann)) == `{"us":1}`
    expect percents_for_winter(ann, add_game(ann, [all_autumn])) == `{"us":26}`
    expect percents_for_winter(ann, add_game(ann, [all_autumn], prices: [("us", 10)]))
      == `{"us":31}`
    expect percents_for_winter(ann, add_game(ann, prices: [("us", 0)])) == `{"us":null}`

    locked_out = add_game(ann)
    expect accepted(set_price(ann, locked_out, "us", "2040-11-27", 2_500))
    expect percents_for_winter(ann, locked_out) == `{}`
  })
}

test "a smaller discount is accepted, and advertises nothing" {
  (percent, price, saving) = each(
    (25, 1_500, "null"),
    (26, 1_480, `{"amount":20,"percent":1}`),
    (50, 1_000, `{"amount":500,"percent":33}`),
  )
  with_winter(() => {
    ann = sign_up("ann")
    moss = add_game(ann, [all_autumn])
    expect accepted(book(ann, moss, all_winter, percent))
    offer = ann.get("{moss}/offers/us?day=2040-12-16")
    expect offer.int_at("price") == price and offer.json_at("saving") == saving
    expect percents_for_winter(ann, moss) == `{"us":26}`
  })
}

test "a bundle is told the discount to beat, and games booked through it aren't" {
  with_winter(() => {
    ann = sign_up("ann")
    games = [add_game(ann, [all_autumn]), add_game(ann)]
    bundle = add_bundle(ann, games)
    expect percents_for_winter(ann, bundle) == `{"us":13}`
    expect accepted(book(ann, bundle, all_winter))
    expect percents_for_winter(ann, bundle) == `{"us":13}`
    for game in games { expect percents_for_winter(ann, game) == `{}` }
  })
}

test "the discount to beat is for each region that sells it by then, over its own lookback period" {
  with_winter(() => {
    ann = sign_up("ann")
    moss = add_game(ann, [all_autumn])
    for (region, days, from) in [
      ("ca", 15, "2040-01-10"),
      ("mx", 16, "2040-01-10"),
      ("pr", 30, "2040-12-31"),
    ] {
      set_region(region, "USD", lookback_days: days)
      expect accepted(set_price(ann, moss, region, from, 2_000))
    }

    expect percents_for_winter(ann, moss) == `{"us":26,"ca":1,"mx":26}`
    expect percents_for_winter(ann, add_bundle(ann, [moss, add_game(ann)])) == `{"us":13}`
  })
}
