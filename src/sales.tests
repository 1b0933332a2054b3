import ./samples { sale }

test "a sale that was saved with no record of its waits is extended under today's, if longer" {
  saved = sale(200, 204)
  expect saved.good_through == 0 and saved.extended_to(205, samples.store_only).waits == saved.waits

  store = Waits { after_launch: 5, after_increase: 25, after_discount: 10 }
  longer = saved.extended_to(205, WaitPolicy { store })
  expect longer.waits == Waits { ..store, after_launch: 30 }
}
