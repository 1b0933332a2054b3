import ./days { final_day }
import ./sales { Sale }
import ./samples { alone, game, game_with_sale, price, sale }

fn outline(product: Product) -> List<(Int, Int?, Int)> {
  timeline(product, "us", lookback: 30)
    .map(period => (Int(period.first), period.last, period.price))
}

test "a timeline begins at the launch, and has each price and sale" {
  var calendar = game_with_sale()
  calendar.set_price("us", price(95, 2_200), today: 90)
  calendar.set_price("us", price(150, 2_400), today: 90)
  expect outline(alone(calendar))
    == [(100, 149, 2_200), (150, 199, 2_400), (200, 204, 1_200), (205, none, 2_400)]
}

test "a period isn't split by what leaves the game's own price alone" {
  var calendar = game()
  calendar.set_price("us", price(150, 2_000), today: 90)
  calendar.book(Sale { ..sale(200, 204), bundle: "plants" }, today: 90)
  expect outline(alone(calendar)) == [(100, none, 2_000)]
}

test "a sale may run through the last day that there is" {
  var calendar = game()
  calendar.book(sale(200, final_day), today: 90)
  expect outline(alone(calendar)) == [(100, 199, 2_000), (200, none, 1_000)]
}
