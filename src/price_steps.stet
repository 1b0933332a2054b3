// Everything that a product ever costs in a region, found in one pass over its changes. It's for
// questions about many regions and lookback periods at once, where `offers` would try every game on
// every day of each.
import ./days { Day }
import ./offers { discounted }
import ./policy { LookbackDays }
import ./prices { Amount }
import ./product { Product }
import ./sales { Percent, Sale }

// A `game` is a position among the product's items.
type Change =
  | regular_price(game: Size, amount: Amount)
  | game_discount(game: Size, percent: Percent?)  // Only a bundle has these.
  | own_discount(Percent?)

data Turn { day: Int, change: Change }

// The starts and ends of the sales that affect a product's price, in order. They're the same in
// every region.
pub type Discounts { turns: List<Turn> }

pub fn Discounts.new(product: Product) -> Discounts {
  var turns = List<Turn>()
  for Sale { span, percent, .. } in product.sales() {
    turns.push(Turn { day: span.first, change: :own_discount(percent) })
    turns.push(Turn { day: span.last + 1, change: :own_discount(none) })
  }

  if product.bundle is not none {
    for game, item in product.items {
      for Sale { span, percent, .. } in item.alone().sales() {
        turns.push(Turn { day: span.first, change: :game_discount(game, percent) })
        turns.push(Turn { day: span.last + 1, change: :game_discount(game, none) })
      }
    }
  }

  // The sort is stable, so a sale still ends before the next begins.
  turns.sort_by_int(turn => turn.day)
  Discounts { turns }
}

// From `day`, the product costs `price`, which would be `full_price` without a sale of its own.
data Step { day: Int, full_price: Int, price: Int }

// There's no step before the product is first sold.
pub type PriceSteps { steps: List<Step> }

data GamePrice { regular: Amount? = none, percent: Percent? = none, price: Int = 0 }

// How things stand partway through the pass.
data Tally {
  games: List<GamePrice>,
  unsold: Int,
  total: Int = 0,
  percent: Percent? = none,
  steps: List<Step> = [],
}

fn less(amount: Int, percent: Percent?) -> Int {
  if percent is some(off) { discounted(amount, off) } else { amount }
}

fn Tally.reprice(edit self, game: Size, regular: Amount?, percent: Percent?) {
  price = if regular is some(amount) { less(amount, percent) } else { 0 }
  @total += price - @games[game].price
  @games[game] = GamePrice { regular, percent, price }
}

fn Tally.apply(edit self, turn: Turn) {
  match turn.change {
    :regular_price(game, amount) => {
      if @games[game].regular is none { @unsold -= 1 }
      @reprice(game, amount, @games[game].percent)
    }
    :game_discount(game, percent) => @reprice(game, @games[game].regular, percent)
    :own_discount(percent) => @percent = percent
  }

  if @unsold > 0 { return }

  // Nobody pays what it costs between two changes on one day.
  if @steps.last()?.day == turn.day { _ = @steps.pop() }
  @steps.push(Step { day: turn.day, full_price: @total, price: less(@total, @percent) })
}

// `discounts` are the product's.
pub fn PriceSteps.new(product: Product, discounts: Discounts, region: Str) -> PriceSteps {
  var repricings = List<Turn>()
  for game, item in product.items {
    list = item.calendar.prices.get(region) else return PriceSteps { steps: [] }
    for change in list.changes {
      day = max(change.day, item.calendar.launch)
      repricings.push(Turn { day, change: :regular_price(game, change.amount) })
    }
  }

  repricings.sort_by_int(turn => turn.day)
  count = product.items.size
  var tally = Tally { games: List.filled(count, GamePrice {}), unsold: count }, next = 0
  for turn in discounts.turns {
    while next < repricings.size and repricings[next].day <= turn.day {
      tally.apply(repricings[next])
      next += 1
    }

    tally.apply(turn)
  }

  for turn in repricings[next..] { tally.apply(turn) }
  PriceSteps { steps: tally.steps }
}

// What a sale of the product would take its percentage off. It's none if it isn't sold that day.
pub fn PriceSteps.full_price_on(self, day: Day) -> Int? {
  @steps[..@steps.partition_point(step => step.day <= day)].last()?.full_price
}

// The least that it costs in the lookback period before `day`, if it's sold then.
pub fn PriceSteps.lowest_before(self, day: Day, lookback: LookbackDays) -> Int? {
  var lowest: Int? = none
  for step in reverse @steps[..@steps.partition_point(other => other.day < day)] {
    lowest = min(step.price, lowest else step.price)
    if step.day <= day - lookback { break }
  }

  lowest
}
