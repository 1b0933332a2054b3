// Values that the tests of several modules share.
import ./calendar { Calendar }
import ./days { Day, Span }
import ./policy { LengthLimit, Season, WaitPolicy, Waits }
import ./prices { Amount, PriceChange }
import ./product { Item, Product }
import ./sales { Percent, Sale }

pub const waits = Waits { after_launch: 30, after_increase: 20, after_discount: 10 }
pub const no_waits = Waits { after_launch: 0, after_increase: 0, after_discount: 0 }
pub const store_only = WaitPolicy { store: waits }
pub const limit = LengthLimit { days: 30, seasons: [] }

pub const summer = Season { name: "Summer", span: Span { first: 200, last: 210 } }

// Seasons with their ids, as `State.seasons_from` gives them.
pub const only_summer: List<(Text, Season)> = [("summer", summer)]

// A game that launched on day 100, at 2,000 in "us" and 1,800 in "eu".
pub fn game() -> Calendar {
  Calendar(launch: 100, Map<Text, Amount>.of_pairs([("us", 2_000), ("eu", 1_800)]), today: 90)
}

pub fn sale(first: Day, last: Day, percent: Percent = 50) -> Sale {
  Sale { span: Span { first, last }, percent, waits }
}

pub fn price(day: Day, amount: Amount) -> PriceChange { PriceChange { day, amount } }

// The sample game, with a sale from day 200 through 204.
pub fn game_with_sale() -> Calendar {
  var calendar = game()
  calendar.book(sale(200, 204), today: 90)
  calendar
}

pub fn alone(calendar: Calendar) -> Product { Item { id: "moss", title: "Moss", calendar }.alone() }

pub fn pair(moss: Calendar, fern: Calendar) -> Product {
  Product {
    bundle: "plants",
    items: [
      Item { id: "moss", title: "Moss", calendar: moss },
      Item { id: "fern", title: "Fern", calendar: fern },
    ],
  }
}
