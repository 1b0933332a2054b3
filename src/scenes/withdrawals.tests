// Withdrawing a sale, which nothing undoes.
import tasks
import server/scenarios { anonymous }
import ../main {
  accepted, add_bundle, add_game, book, crash, extend, go_to, log_in, march, march_sale,
  only_window, refusal, sign_up, today, with_store,
}

with scenarios

test "a sale that's withdrawn while it runs ends that night" {
  with_store(() => {
    ann = sign_up("ann")
    moss = add_game(ann, launch_day: today)
    expect accepted(book(ann, moss, ("2027-03-31", "2027-04-10")))
    expect ann.get(moss).text_at("sales.0.status") == "upcoming"

    go_to("2027-04-02")
    later = log_in("ann")
    expect accepted(later.delete("{moss}/sales/2027-03-31"))
    expect later.get(moss).text_at("sales.0.status") == "running"

    go_to("2027-04-03")
    expect later.get(moss).text_at("sales.0.status") == "ended"
    expect refusal(later.delete("{moss}/sales/2027-03-31")) == "sale_is_over"
    expect later.delete("{moss}/sales/2027-04-01").status() == 404
  })
}

test "a sale that's withdrawn before it begins can be booked again, and extended" {
  with_store(() => {
    moss = add_game(sign_up("ann"), [march_sale])
    go_to("2040-02-01")
    ann = log_in("ann")
    expect accepted(ann.delete("{moss}/sales/{march}"))
    expect accepted(book(ann, moss, march_sale))
    expect accepted(extend(ann, moss, march, "2040-03-10"))
  })
}

test "a running sale that's withdrawn can't be extended again, even after a crash" {
  with_store(() => {
    moss = add_game(sign_up("ann"), [march_sale])
    go_to("2040-03-03")
    ann = log_in("ann")
    expect accepted(extend(ann, moss, march, "2040-03-14"))
    expect accepted(ann.delete("{moss}/sales/{march}"))

    crash()
    for _ in 0..2 {
      for last_day in ["2040-03-14", "2040-03-03", "2040-03-02", "2040-12-31"] {
        expect refusal(extend(ann, moss, march, last_day)) == "sale_withdrawn"
      }

      expect accepted(ann.delete("{moss}/sales/{march}"))
    }

    expect anonymous().get("/store/us{moss}").int_at("price") == 1_500
    expect only_window(ann, moss) == "2040-04-03"

    go_to("2040-03-04")
    expect anonymous().get("/store/us{moss}").int_at("price") == 2_000
    expect refusal(extend(ann, moss, march, "2040-03-14")) == "sale_is_over"
  })
}

test "a keyed retry of an extension gets its first reply, and doesn't undo a withdrawal" {
  with_store(() => {
    moss = add_game(sign_up("ann"), [march_sale])
    go_to("2040-03-03")
    ann = log_in("ann")
    keyed = ann.with_header("idempotency-key", "longer")
    expect accepted(extend(keyed, moss, march, "2040-03-14"))
    expect accepted(ann.delete("{moss}/sales/{march}"))
    expect accepted(extend(keyed, moss, march, "2040-03-14"))
    expect ann.get(moss).text_at("sales.0.last_day") == "2040-03-03"
  })
}

test "a bundle's sale that's withdrawn on its last day can't be extended" {
  with_store(() => {
    earlier = sign_up("ann")
    moss = add_game(earlier)
    bundle = add_bundle(earlier, [moss, add_game(earlier)], [march_sale])
    go_to("2040-03-07")
    ann = log_in("ann")
    expect accepted(ann.delete("{bundle}/sales/{march}"))
    expect refusal(extend(ann, bundle, march, "2040-03-10")) == "sale_withdrawn"
    expect refusal(extend(ann, moss, march, "2040-03-10")) == "bundle_sale"
  })
}

test "a sale that's extended and withdrawn at once ends that night" {
  with_store(() => {
    earlier = sign_up("ann")
    bundle = add_bundle(earlier, [add_game(earlier), add_game(earlier)], [march_sale])
    go_to("2040-03-03")
    ann = log_in("ann")
    replies = simulate(only: [], () => tasks.map_index(2, i => {
      if i == 0 {
        ann.delete("{bundle}/sales/{march}")
      } else {
        extend(ann, bundle, march, "2040-03-14")
      }
    }))

    expect accepted(replies[0])
    expect ann.get("{bundle}/sales").text_at("sales.0.last_day") == "2040-03-03"
  })
}
