// Adding a bundle, and booking its sales.
import tasks
import server/scenarios
import ../main {
  accepted, add_bundle, add_game, add_season, all_summer, book, last_window, post_bundle, refusal,
  set_price, set_region, sign_up, statuses, us_and_eu, with_store, with_two_regions,
}

with scenarios

test "a bundle is a new set of two or more of the developer's own games" {
  with_store(() => {
    ann = sign_up("ann")
    (moss, fern, others) = (add_game(ann), add_game(ann), add_game(sign_up("bo")))
    expect post_bundle(ann, [moss]).status() == 400
    expect post_bundle(ann, [moss, moss]).status() == 400
    expect post_bundle(ann, [moss, others]).status() == 404
    expect post_bundle(ann, [moss, fern]).status() == 201
    expect refusal(post_bundle(ann, [fern, moss])) == "duplicate_bundle"
    expect ann.get("/bundles").int_at("bundles.size") == 1
  })
}

test "a bundle's sale starts the wait for every game in it" {
  with_store(() => {
    ann = sign_up("ann")
    (moss, fern) = (add_game(ann), add_game(ann))
    bundle = add_bundle(ann, [moss, fern])
    expect accepted(book(ann, bundle, ("2040-06-01", "2040-06-07")))
    for game in [moss, fern] {
      expect book(ann, game, ("2040-07-07", "2040-07-07")).text_at("cause") == "discount"
      expect refusal(set_price(ann, game, "us", "2040-05-20", 2_500)) == "invalidates_sale"
      expect refusal(ann.delete("{game}/sales/2040-06-01")) == "bundle_sale"
    }

    expect accepted(ann.delete("{bundle}/sales/2040-06-01"))
    for game in [moss, fern] {
      expect accepted(book(ann, game, ("2040-07-07", "2040-07-07")))
    }

    expect ann.delete("{bundle}/sales/2040-07-07").status() == 404
    expect ann.get("{bundle}/sales").int_at("sales.size") == 0
  })
}

test "a bundle's sale is refused whole if one game is waiting, and names it" {
  with_two_regions(() => {
    ann = sign_up("ann")
    (moss, fern) = (add_game(ann), add_game(ann, prices: us_and_eu))
    bundle = add_bundle(ann, [moss, fern])
    expect accepted(set_price(ann, fern, "eu", "2040-05-20", 2_500))
    reply = book(ann, bundle, ("2040-06-01", "2040-06-07"))
    expect refusal(reply) == "not_eligible" and "/games/{reply.text_at("game")}" == fern
    expect ann.get(moss).int_at("sales.size") == 0
  })
}

// This runs many times, each with a crash, a power loss or a disk fault at a different point.
test "whatever fails, a bundle's sale is in all of its games or none" {
  with_store(() => {
    ann = sign_up("ann")
    (moss, fern) = (add_game(ann), add_game(ann))
    bundle = add_bundle(ann, [moss, fern])
    keyed = ann.with_header("idempotency-key", "summer")
    reply = simulate(() => book(keyed, bundle, ("2040-06-01", "2040-06-07")))

    expect ann.get(moss).json_at("sales") == ann.get(fern).json_at("sales")
    if reply.end is :status(200) { expect ann.get(moss).int_at("sales.size") == 1 }

    // A client that got no reply tries again.
    expect accepted(book(keyed, bundle, ("2040-06-01", "2040-06-07")))
    expect ann.get("{bundle}/sales").int_at("sales.size") == 1
  })
}

test "of sales of a bundle and of its game at once, exactly one is accepted" {
  with_store(() => {
    ann = sign_up("ann")
    fern = add_game(ann)
    paths = [fern, add_bundle(ann, [add_game(ann), fern])]
    replies = simulate(
      only: [],
      () => tasks.map_index(2, i => book(ann, paths[i], ("2040-06-01", "2040-06-07"))),
    )
    expect replies.count(accepted) == 1 and ann.get(fern).int_at("sales.size") == 1
  })
}

test "a game's sale locks its bundle out of a season, with no warning" {
  with_store(() => {
    add_season("Summer", all_summer)
    ann = sign_up("ann")
    (moss, fern) = (add_game(ann), add_game(ann))
    bundle = add_bundle(ann, [moss, fern])
    expect book(ann, moss, (all_summer.0, "2040-06-26")).json_at("locked_out_of") == "[]"
    expect [moss, fern, bundle].map(product => statuses(ann, product))
      == ["booked", "eligible", "locked_out"]

    reply = ann.get("{bundle}/eligibility")
    expect "/games/{reply.text_at("seasons.0.locked_out_by.game")}" == moss
    expect reply.text_at("seasons.0.locked_out_by.cause") == "discount"
  })
}

test "a bundle that's sold nowhere can have a sale, which its games wait after" {
  with_store(() => {
    set_region("jp", "JPY", lookback_days: 30)
    add_season("Summer", all_summer)
    ann = sign_up("ann")
    games = [add_game(ann), add_game(ann, prices: [("jp", 2_000)])]
    bundle = add_bundle(ann, games)
    expect statuses(ann, bundle) == "eligible"
    expect ann.get("{bundle}/eligibility").json_at("seasons.0.percent_for_saving") == `{}`

    expect accepted(book(ann, bundle, all_summer))
    for region in ["us", "jp"] {
      expect ann.get("{bundle}/offers/{region}?day={all_summer.0}").status() == 404
    }

    for game in games {
      expect statuses(ann, game) == "booked" and last_window(ann, game) == "2040-08-08"
    }
  })
}
