// Which sales get a season's own waits, and what those forgive.
import server/scenarios { TestClient }
import ../main {
  accepted, add_bundle, add_game, add_weekend_and_new_year, all_autumn, all_winter, book, crash,
  go_to, last_window, log_in, refusal, season_path, set_price, set_waits, sign_up, statuses,
  waits_json, waits_of, winter_waits, with_winter,
}

with scenarios

test "only a sale that's wholly within a season has its waits" {
  with_winter(() => {
    ann = sign_up("ann")
    moss = add_game(ann, [all_autumn])
    expect refusal(book(ann, moss, ("2040-12-15", "2040-12-30"))) == "not_eligible"
    expect refusal(book(ann, moss, ("2040-12-16", "2040-12-31"))) == "not_eligible"
    expect accepted(book(ann, moss, all_winter))
    expect ann.get(moss).json_at("sales.0.waiting_periods") == waits_json(30, 30, 30)
    expect ann.get(moss).json_at("sales.1.waiting_periods") == winter_waits
    expect refusal(book(ann, moss, ("2041-01-29", "2041-01-29"))) == "not_eligible"
  })
}

test "a season's wait is never longer than the store's" {
  with_winter(() => {
    ann = sign_up("ann")
    set_waits(launch: 3, increase: 30, discount: 30)
    expect ann.get(add_game(ann, [all_winter])).json_at("sales.0.waiting_periods")
      == waits_json(3, 20, 0)
  })
}

test "a season forgives no discount that ran on one of its days" {
  with_winter(() => {
    ann = sign_up("ann")
    moss = add_game(ann, [("2040-12-16", "2040-12-18")])
    expect refusal(book(ann, moss, ("2040-12-20", "2040-12-22"))) == "not_eligible"

    fern = add_game(ann, [("2040-12-20", "2040-12-22")])
    expect ann.get(fern).json_at("sales.0.waiting_periods") == waits_json(7, 20, 4)
    expect refusal(book(ann, fern, ("2040-12-16", "2040-12-18"))) == "not_eligible"
    expect refusal(book(ann, fern, ("2040-12-10", "2040-12-16"))) == "not_eligible"
    expect accepted(book(ann, fern, ("2040-12-10", "2040-12-15")))
  })
}

test "nobody can stop a sale in a season and start a deeper one next morning" {
  with_winter(() => {
    moss = add_game(sign_up("ann"), [all_winter])
    go_to("2040-12-16")
    ann = log_in("ann")
    expect accepted(ann.delete("{moss}/sales/2040-12-16"))
    expect book(ann, moss, ("2040-12-17", "2040-12-30"), percent: 90).text_at("cause") == "discount"
  })
}

test "a sale keeps a season's waits, and is protected by them, once they're gone" {
  with_winter(() => {
    ann = sign_up("ann")
    (moss, fern) = (add_game(ann, [all_winter]), add_game(ann, [all_autumn]))
    removed = if each(true, false) { waits_of("Winter") } else { season_path("Winter") }
    expect log_in("staff").delete(removed).status() == 204

    crash()
    expect ann.get(moss).json_at("sales.0.waiting_periods") == winter_waits
    expect refusal(set_price(ann, moss, "us", "2040-11-27", 2_500)) == "invalidates_sale"
    expect accepted(set_price(ann, moss, "us", "2040-11-26", 2_500))
    expect refusal(book(ann, fern, all_winter)) == "not_eligible"
  })
}

test "a season's own waits let a game into it, until staff remove them" {
  with_winter(() => {
    (staff, ann) = (log_in("staff"), sign_up("ann"))
    expect staff.delete(waits_of("Winter")).status() == 204
    moss = add_game(ann)
    expect book(ann, moss, all_autumn).text_at("locked_out_of.0.name") == "Winter"
    expect statuses(ann, moss) == "booked locked_out"

    expect accepted(staff.put(waits_of("Winter"), winter_waits))
    expect statuses(ann, moss) == "booked eligible"
    expect ann.get("{moss}/eligibility").json_at("windows")
      == `[{"first_day":"2040-02-09","last_day":"2040-10-23"},`
        + `{"first_day":"2040-12-16","last_day":"2040-12-30"},`
        + `{"first_day":"2040-12-31","last_day":null}]`

    expect staff.delete(waits_of("Winter")).status() == 204
    crash()
    expect statuses(ann, moss) == "booked locked_out"
  })
}

test "a game can book two seasons in either order" {
  order = each([all_autumn, all_winter], [all_winter, all_autumn])
  with_winter(() => {
    ann = sign_up("ann")
    moss = add_game(ann)
    for dates in order {
      expect book(ann, moss, dates).json_at("locked_out_of") == "[]"
    }
  })
}

test "a bundle gets a season's waits, and its games have the store's afterwards" {
  with_winter(() => {
    ann = sign_up("ann")
    games = [add_game(ann, [all_autumn]), add_game(ann)]
    bundle = add_bundle(ann, games)
    expect statuses(ann, bundle) == "locked_out eligible"
    expect accepted(book(ann, bundle, all_winter))
    for game in games {
      expect ann.get("{game}/eligibility").text_at("seasons.1.status") == "booked"
      expect last_window(ann, game) == "2041-01-30"
    }
  })
}

test "a season gets another's waits only if it lies within it" {
  with_winter(() => {
    ann = sign_up("ann")
    add_weekend_and_new_year()
    expect statuses(ann, add_game(ann, [all_autumn])) == "booked eligible eligible locked_out"
  })
}
