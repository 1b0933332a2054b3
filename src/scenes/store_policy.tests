// What staff set: regions, waits, the longest sale, seasons and their own waits.
import tasks
import server/scenarios { anonymous }
import ../main {
  accepted, add_game, add_season, add_weekend_and_new_year, all_winter, book, crash, go_to, log_in,
  post_season, refusal, region_json, set_longest_sale, set_waits, sign_up, today, waits_json,
  waits_of, winter_waits, with_store, with_summer, with_two_regions, with_winter,
}

with scenarios

fn listed_waits() -> List<Text> {
  listed = anonymous().get("/seasons")
  List.filled_by(
    listed.int_at("seasons.size"),
    at => listed.json_at("seasons.{at}.waiting_periods"),
  )
}

test "staff set a region's lookback period, which survives a crash" {
  with_two_regions(() => {
    (staff, week) = (log_in("staff"), region_json("USD", lookback_days: 7))
    expect sign_up("ann").put("/regions/us", week).status() == 403
    expect refusal(staff.put("/regions/eu", week)) == "currency_is_fixed"
    expect staff.put("/regions/us", region_json("USD", lookback_days: 0)).status() == 400
    expect staff.put("/regions/us", week).status() == 200

    crash()
    expect anonymous().get("/regions").json_at("regions.1")
      == `{"code":"us","currency":"USD","lookback_days":7}`
  })
}

test "new waits apply to new sales, and leave accepted ones alone" {
  with_store(() => {
    ann = sign_up("ann")
    moss = add_game(ann, launch_day: today)
    expect accepted(book(ann, moss, ("2027-03-31", "2027-03-31")))

    set_waits(launch: 60, increase: 30, discount: 5)
    expect anonymous().get("/waiting-periods").int_at("after_launch") == 60
    expect ann.get(moss).int_at("sales.0.waiting_periods.after_launch") == 30
    expect book(ann, moss, ("2027-04-29", "2027-04-29")).text_at("cause") == "launch"
    expect accepted(book(ann, moss, ("2027-04-30", "2027-04-30")))
  })
}

test "staff set the longest sale, which survives a crash and leaves accepted sales alone" {
  with_summer(() => {
    (staff, ann) = (log_in("staff"), sign_up("ann"))
    moss = add_game(ann, [("2040-09-01", "2040-09-30")])
    (plan, windows) = (ann.get(moss).body, ann.get("{moss}/eligibility").json_at("windows"))
    for days in [0, 3_651] { expect set_longest_sale(staff, days).status() == 400 }
    expect set_longest_sale(ann, 60).status() == 403
    expect set_longest_sale(anonymous(), 60).status() == 401
    expect anonymous().get("/longest-sale").body == `{"days":30}`
    for days in [1, 3_650, 7] { expect set_longest_sale(staff, days).int_at("days") == days }

    crash()
    expect anonymous().get("/longest-sale").body == `{"days":7}`
    reply = ann.get("{moss}/eligibility")
    expect reply.int_at("longest_sale") == 7 and reply.json_at("windows") == windows
    expect ann.get(moss).body == plan
  })
}

test "staff announce seasons, which are listed in order until they end" {
  with_store(() => {
    staff = log_in("staff")
    winter = post_season(staff, "Winter", ("2027-12-16", "2028-01-02")).text_at("id")
    expect post_season(staff, "Spring", ("2027-03-10", "2027-03-17")).status() == 201
    expect refusal(post_season(staff, "Now", ("2027-03-01", "2027-03-17"))) == "too_late"
    expect post_season(sign_up("ann"), "Mine", ("2027-03-10", "2027-03-17")).status() == 403

    go_to("2027-03-17")
    expect anonymous().get("/seasons").text_at("seasons.0.name") == "Spring"
    go_to("2027-03-18")
    expect staff.delete("/seasons/{winter}").status() == 204
    expect anonymous().get("/seasons").int_at("seasons.size") == 0

    for _ in 0..100 {
      expect post_season(staff, "Day", ("2027-04-01", "2027-04-01")).status() == 201
    }

    expect refusal(post_season(staff, "Day", ("2027-04-01", "2027-04-01"))) == "too_many_seasons"
  })
}

test "staff give a season its own waits, unless it overlaps another that has" {
  with_winter(() => {
    (staff, ann, winter) = (log_in("staff"), sign_up("ann"), waits_of("Winter"))
    add_weekend_and_new_year()
    for season in ["Weekend", "New Year"] {
      expect refusal(staff.put(waits_of(season), winter_waits)) == "seasons_overlap"
    }

    expect accepted(staff.put(winter, winter_waits))
    expect staff.put(winter, waits_json(7, 3_651, 0)).status() == 400
    expect ann.put(winter, winter_waits).status() == 403 and ann.delete(winter).status() == 403
    expect staff.put("/seasons/x/waiting-periods", winter_waits).status() == 404
    expect staff.delete("/seasons/x/waiting-periods").status() == 404

    crash()
    expect listed_waits() == ["null", winter_waits, "null", "null"]
  })
}

test "a season's waits can be removed and set while it runs" {
  with_winter(() => {
    add_weekend_and_new_year()
    go_to("2040-12-21")
    staff = log_in("staff")
    for _ in 0..2 { expect staff.delete(waits_of("Winter")).status() == 204 }
    for season in ["Weekend", "New Year"] {
      expect accepted(staff.put(waits_of(season), winter_waits))
    }

    expect listed_waits() == ["null", winter_waits, winter_waits]
  })
}

test "of two seasons that overlap and are given waits at once, exactly one has them" {
  with_store(() => {
    staff = log_in("staff")
    paths = ["a", "b"].map(name => {
      add_season(name, all_winter)
      waits_of(name)
    })

    replies = simulate(only: [], () => tasks.map_index(2, i => staff.put(paths[i], winter_waits)))
    expect replies.count(accepted) == 1 and listed_waits().count(waits => waits == "null") == 1
  })
}

test "a season that's over isn't listed, but keeps one that it overlaps from having waits" {
  with_store(() => {
    add_season("Opening", (all_winter.0, "2040-12-18"))
    add_season("Winter", all_winter)
    opening = waits_of("Opening")
    expect accepted(log_in("staff").put(opening, winter_waits))

    go_to("2040-12-19")
    (staff, listed) = (log_in("staff"), anonymous().get("/seasons"))
    expect listed.int_at("seasons.size") == 1 and listed.text_at("seasons.0.name") == "Winter"
    expect refusal(staff.put(waits_of("Winter"), winter_waits)) == "seasons_overlap"
    expect staff.delete(opening).status() == 204
    expect accepted(staff.put(waits_of("Winter"), winter_waits))
  })
}
