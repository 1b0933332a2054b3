// Adding days at the end of an accepted sale.
import tasks
import server/scenarios { Reply, anonymous }
import ../main {
  accepted, add_bundle, add_game, add_season, all_autumn, all_winter, book, crash, deal, extend,
  go_to, last_days, log_in, march, march_sale, not_eligible, only_window, refusal, season_path,
  set_longest_sale, set_price, set_region, set_waits, sign_up, waits_json, winter_waits, with_store,
  with_winter,
}

with scenarios

test "an extended sale is the same sale, and its wait counts from its new last day" {
  with_store(() => {
    ann = sign_up("ann")
    moss = add_game(ann, [march_sale])
    expect only_window(ann, moss) == "2040-04-07"
    for _ in 0..2 {
      reply = extend(ann, moss, march, "2040-03-14")
      expect accepted(reply) and reply.body == `{"locked_out_of":[]}`
    }

    crash()
    expect ann.get(moss).json_at("sales")
      == `[{"first_day":"2040-03-01","last_day":"2040-03-14","percent":25,"status":"upcoming",`
        + `"waiting_periods":`
        + waits_json(30, 30, 30)
        + `}]`
    last = ann.get("{moss}/offers/us?day=2040-03-14")
    expect deal(last) == (1_500, 500) and last.text_at("sale_last_day") == "2040-03-14"
    expect deal(ann.get("{moss}/offers/us?day=2040-03-15")) == (2_000, none)
    expect only_window(ann, moss) == "2040-04-14"
  })
}

test "a sale can be extended through its last day, and not after" {
  with_store(() => {
    ann = sign_up("ann")
    (moss, fern) = (add_game(ann, [march_sale]), add_game(ann, [march_sale]))
    go_to("2040-03-07")
    later = log_in("ann")
    expect accepted(extend(later, moss, march, "2040-03-10"))

    go_to("2040-03-08")
    for last_day in ["2040-03-06", "2040-03-07", "2040-03-10"] {
      expect refusal(extend(later, fern, march, last_day)) == "sale_is_over"
    }

    go_to("2040-03-10")
    expect deal(anonymous().get("/store/us{moss}")) == (1_500, 500)
    go_to("2040-03-11")
    expect deal(anonymous().get("/store/us{moss}")) == (2_000, none)
  })
}

test "a sale can't be shortened, or made longer than a new one may be" {
  with_store(() => {
    ann = sign_up("ann")
    moss = add_game(ann, [march_sale])
    for last_day in ["2040-03-06", "2040-02-01"] {
      expect refusal(extend(ann, moss, march, last_day)) == "too_short"
    }

    expect refusal(extend(ann, moss, march, "2040-03-31")) == "too_long"
    expect accepted(extend(ann, moss, march, "2040-03-30"))

    // A repeat is safe whatever the limit has become, and a season lifts it.
    staff = log_in("staff")
    expect accepted(set_longest_sale(staff, 5))
    expect accepted(extend(ann, moss, march, "2040-03-30"))
    add_season("Spring", (march, "2040-04-17"))
    expect refusal(extend(ann, moss, march, "2040-04-18")) == "too_long"
    expect accepted(extend(ann, moss, march, "2040-04-17"))
  })
}

test "an extension needs one of the developer's own sales, and a real date" {
  with_store(() => {
    ann = sign_up("ann")
    moss = add_game(ann, [march_sale])
    expect extend(ann, moss, "2040-03-02", "2040-03-14").status() == 404
    expect extend(sign_up("bo"), moss, march, "2040-03-14").status() == 404
    expect extend(ann, add_bundle(ann, [moss, add_game(ann, [march_sale])]), march, "2040-03-14")
        .status()
      == 404
    expect extend(ann, moss, march, "2040-02-30").status() == 400
  })
}

test "an extension stops short of a planned price, and of a later sale's wait" {
  with_store(() => {
    ann = sign_up("ann")
    (moss, fern) = (add_game(ann, [march_sale]), add_game(ann, [march_sale]))
    expect accepted(set_price(ann, moss, "us", "2040-03-12", 1_500))
    expect not_eligible(extend(ann, moss, march, "2040-03-12"), moss)
      == "price_change: the price in us changes on 2040-03-12, which can't be partway through a sale"
    expect refusal(extend(ann, moss, march, "2040-03-31")) == "too_long"
    expect accepted(extend(ann, moss, march, "2040-03-11"))

    expect accepted(book(ann, fern, ("2040-04-20", "2040-04-22")))
    expect not_eligible(extend(ann, fern, march, "2040-03-21"), fern)
      == "later_sale: the sale from 2040-04-20 through 2040-04-22 "
        + "needs other discounts to end before 2040-03-21"
    expect accepted(extend(ann, fern, march, "2040-03-20"))
  })
}

test "an extension says which seasons it has just cost" {
  with_store(() => {
    ann = sign_up("ann")
    moss = add_game(ann, [march_sale])
    add_season("Spring", ("2040-04-10", "2040-04-17"))
    expect extend(ann, moss, march, "2040-03-10").json_at("locked_out_of") == "[]"
    reply = extend(ann, moss, march, "2040-03-11")
    expect reply.int_at("locked_out_of.size") == 1
    expect reply.text_at("locked_out_of.0.name") == "Spring"
  })
}

test "a bundle's sale is extended through the bundle, in all of its games" {
  with_store(() => {
    ann = sign_up("ann")
    (moss, fern) = (add_game(ann), add_game(ann))
    bundle = add_bundle(ann, [moss, fern], [march_sale])
    expect refusal(extend(ann, moss, march, "2040-03-14")) == "bundle_sale"
    expect accepted(extend(ann, bundle, march, "2040-03-14"))
    expect deal(ann.get("{bundle}/offers/us?day=2040-03-14")) == (3_000, 1_000)
    for game in [moss, fern] { expect only_window(ann, game) == "2040-04-14" }
  })
}

test "a bundle's extension is refused whole if one game stands in its way" {
  with_store(() => {
    ann = sign_up("ann")
    (moss, fern) = (add_game(ann), add_game(ann))
    bundle = add_bundle(ann, [moss, fern], [march_sale])
    blocker = if each(true, false) { fern } else { moss }
    expect accepted(set_price(ann, blocker, "us", "2040-03-12", 1_500))
    expect not_eligible(extend(ann, bundle, march, "2040-03-14"), blocker)
      .starts_with("price_change")
    for game in [moss, fern] {
      expect ann.get(game).text_at("sales.0.last_day") == "2040-03-07"
    }
  })
}

test "a sale is extended under its own waits, whatever the store's have become" {
  with_store(() => {
    ann = sign_up("ann")
    moss = add_game(ann, [march_sale])
    set_waits(launch: 90, increase: 90, discount: 10)
    expect accepted(extend(ann, moss, march, "2040-03-14"))
    expect ann.get(moss).json_at("sales.0.waiting_periods") == waits_json(30, 30, 30)
    expect accepted(set_price(ann, moss, "us", "2040-01-31", 2_500))
  })
}

test "a season's waits carry an extension to that season's end, and no further" {
  with_winter(() => {
    moss = add_game(sign_up("ann"), [all_autumn])
    expect accepted(book(log_in("ann"), moss, (all_winter.0, "2040-12-20")))
    if each(true, false) {
      expect log_in("staff").delete(season_path("Winter")).status() == 204
      crash()
    }

    go_to(each("2040-12-15", "2040-12-20"))
    ann = log_in("ann")
    expect not_eligible(extend(ann, moss, all_winter.0, "2040-12-31"), moss)
      == "discount: there's a discount from 2040-11-23 through 2040-11-30, "
        + "and the sale's shorter waits don't cover the extra days, "
        + "so its wait would last until 2040-12-31"
    expect accepted(extend(ann, moss, all_winter.0, "2040-12-30"))
    expect refusal(extend(ann, moss, all_winter.0, "2040-12-31")) == "not_eligible"
  })
}

test "a sale that needed no season's help can leave it, and gets none afterwards" {
  with_winter(() => {
    ann = sign_up("ann")
    (moss, fern) = (add_game(ann, [all_winter]), add_game(ann, [all_winter]))
    expect accepted(extend(ann, moss, all_winter.0, "2041-01-02"))
    expect ann.get(moss).json_at("sales.0.waiting_periods") == waits_json(30, 30, 30)
    expect last_days(ann, moss, season: 1) == "2040-11-16 2040-11-16 2040-12-16 2040-11-15"
    expect refusal(set_price(ann, moss, "us", "2040-11-17", 2_500)) == "invalidates_sale"
    expect book(ann, moss, all_autumn).text_at("cause") == "later_sale"
    expect accepted(set_price(ann, moss, "us", "2040-11-16", 2_500))

    go_to(all_winter.1)
    expect accepted(extend(log_in("ann"), fern, all_winter.0, "2041-01-02"))
  })
}

test "a sale that's extended past its season shows the waits that it's then held to" {
  with_winter(() => {
    ann = sign_up("ann")
    games = [add_game(ann), add_game(ann)]
    bundle = add_bundle(ann, games)
    (product, listings): (Text, List<Text>) = if each(true, false) {
      (games[0], [games[0]])
    } else {
      (bundle, games + ["{bundle}/sales"])
    }

    expect accepted(book(ann, product, (all_winter.0, "2040-12-20")))
    expect accepted(extend(ann, product, all_winter.0, all_winter.1))
    for path in listings {
      expect ann.get(path).json_at("sales.0.waiting_periods") == winter_waits
    }

    expect accepted(extend(ann, product, all_winter.0, "2040-12-31"))
    if each(true, false) { crash() }

    for path in listings {
      expect ann.get(path).json_at("sales.0.waiting_periods") == waits_json(30, 30, 30)
    }

    late = set_price(ann, games[0], "us", "2040-11-17", 2_500)
    expect refusal(late) == "invalidates_sale"
    expect late.text_at("message").ends_with("this sale's own wait would last until 2040-12-17")
    expect accepted(set_price(ann, games[0], "us", "2040-11-16", 2_500))
  })
}

test "a sale isn't extended into a season that has forgiven it" {
  with_winter(() => {
    ann = sign_up("ann")
    moss = add_game(ann, [("2040-12-01", "2040-12-07"), ("2040-12-20", "2040-12-22")])
    expect extend(ann, moss, "2040-12-01", "2040-12-16").text_at("cause") == "later_sale"
    expect accepted(extend(ann, moss, "2040-12-01", "2040-12-15"))
  })
}

test "of an extension and a change that can't both stand, exactly one is accepted" {
  is_price = each(true, false)
  with_store(() => {
    ann = sign_up("ann")
    (moss, fern) = (add_game(ann), add_game(ann))
    bundle = add_bundle(ann, [moss, fern], [march_sale])
    replies = simulate(only: [], () => tasks.map_index(2, i => {
      if i == 0 {
        extend(ann, bundle, march, "2040-03-14")
      } else if is_price {
        set_price(ann, fern, "us", "2040-03-12", 1_500)
      } else {
        book(ann, fern, ("2040-04-10", "2040-04-10"))
      }
    }))

    expect replies.count(accepted) == 1 and replies.any(reply => reply.status() == 409)
    expect (ann.get(moss).text_at("sales.0.last_day") == "2040-03-14") == accepted(replies[0])
  })
}

test "whatever fails, a bundle's sale is extended in all of its games or none" {
  with_store(() => {
    ann = sign_up("ann")
    (moss, fern) = (add_game(ann), add_game(ann))
    bundle = add_bundle(ann, [moss, fern], [march_sale])
    reply = simulate(() => extend(ann, bundle, march, "2040-03-14"))
    expect ann.get(moss).json_at("sales") == ann.get(fern).json_at("sales")
    if reply.end is :status(200) { expect only_window(ann, moss) == "2040-04-14" }

    // A client that got no reply tries again.
    expect accepted(extend(ann, bundle, march, "2040-03-14"))
    expect only_window(ann, fern) == "2040-04-14"
  })
}

test "an extension is accepted even if it costs a later sale its saving" {
  with_store(() => {
    set_region("us", "USD", lookback_days: 60)
    ann = sign_up("ann")
    moss = add_game(ann, [march_sale, ("2040-05-10", "2040-05-15")])
    in_may = "{moss}/offers/us?day=2040-05-10"
    expect accepted(extend(ann, moss, march, "2040-03-10"))
    expect deal(ann.get(in_may)) == (1_500, 500)

    expect accepted(extend(ann, moss, march, "2040-03-11"))
    offer = ann.get(in_may)
    expect deal(offer) == (1_500, none) and offer.int_at("lowest_recent_price") == 1_500
  })
}
