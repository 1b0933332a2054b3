// When a sale may be booked, and for how long.
import server/scenarios
import ../main {
  accepted, add_bundle, add_game, add_season, all_summer, book, go_to, log_in, refusal, season_path,
  set_longest_sale, set_price, sign_up, today, with_store, with_summer,
}

with scenarios

test "a sale is refused with the reason until its waits are over" {
  with_store(() => {
    ann = sign_up("ann")
    moss = add_game(ann, launch_day: today)
    early = book(ann, moss, ("2027-03-30", "2027-04-05"))
    expect refusal(early) == "not_eligible" and early.text_at("cause") == "launch"
    expect early.text_at("message")
      == "the launch is on 2027-03-01, so no discount may begin until 2027-03-31"

    expect accepted(book(ann, moss, ("2027-03-31", "2027-04-05")))
    expect book(ann, moss, ("2027-05-05", "2027-05-06")).text_at("cause") == "discount"
    expect accepted(book(ann, moss, ("2027-05-06", "2027-05-06")))
    expect book(ann, moss, ("2027-09-02", "2027-09-01")).status() == 400
    expect book(ann, moss, ("2027-09-01", "2027-09-01"), percent: each(0, 101)).status() == 400
  })
}

test "a sale of more than 30 days is refused, and nothing is booked" {
  with_summer(() => {
    ann = sign_up("ann")
    (moss, fern) = (add_game(ann), add_game(ann))
    product = each(moss, add_bundle(ann, [moss, fern]))
    for last_day in ["2999-12-31", "2040-10-01"] {
      reply = book(ann, product, ("2040-09-01", last_day))
      expect refusal(reply) == "too_long"
      expect reply.text_at("message")
        == "a sale can last at most 30 days, unless it lies wholly within one season"
    }

    for game in [moss, fern] { expect ann.get(game).int_at("sales.size") == 0 }
    expect accepted(book(ann, product, ("2040-09-01", "2040-09-30")))
  })
}

test "a sale within one season may be longer, and stands if the season goes" {
  with_summer(() => {
    (staff, ann) = (log_in("staff"), sign_up("ann"))
    (moss, fern) = (add_game(ann), add_game(ann))
    expect accepted(set_longest_sale(staff, 7))
    add_season("Late summer", ("2040-07-09", "2040-07-20"))
    over = book(ann, moss, ("2040-06-24", "2040-07-09"))
    expect refusal(over) == "too_long" and over.text_at("message").contains("at most 7 days")
    expect accepted(book(ann, moss, all_summer))

    plan = ann.get(moss).body
    expect staff.delete(season_path("Summer")).status() == 204
    expect ann.get(moss).body == plan
    expect refusal(book(ann, fern, all_summer)) == "too_long"

    // The game can still be changed, and its sale cut short.
    expect accepted(set_price(ann, moss, "us", "2040-08-01", 2_500))
    go_to("2040-07-05")
    expect accepted(log_in("ann").delete("{moss}/sales/2040-06-24"))
  })
}

test "an eligible game can have all that's left of a season that has begun" {
  with_summer(() => {
    expect accepted(set_longest_sale(log_in("staff"), 1))
    moss = add_game(sign_up("ann"))
    go_to("2040-06-26")
    ann = log_in("ann")
    expect ann.get("{moss}/eligibility").text_at("seasons.0.status") == "eligible"
    expect accepted(book(ann, moss, ("2040-06-27", "2040-07-08")))
  })
}
