// A slow, plain model of the rules, which looks at one day at a time and calls none of the
// service's code. It has two games, their bundle and two regions.

pub const horizon = 40

pub type GameNumber = Int where 0 <= it <= 1
pub type Market = us | eu
pub type Target = game(GameNumber) | bundle

pub data Rules { launch: Int, increase: Int, discount: Int }
pub data Promotion { target: Target, first: Int, last: Int, percent: Int, rules: Rules }

pub data Model {
  launches: [Int; 2],
  prices: Map<(Int, Text, Int), Int>,  // by game, region and day
  promotions: List<Promotion> = [],
}

pub fn Target.games(self) -> List<Int> {
  match self {
    :game(number) => [number]
    :bundle => [0, 1]
  }
}

fn Model.regular(self, game: Int, market: Market, day: Int) -> Int? {
  if day < @launches[game] { return none }
  for earlier in reverse 0..=day {
    if @prices.get((game, market.name, earlier)) is some(amount) { return amount }
  }

  none
}

fn Model.rises_on(self, game: Int, day: Int) -> Bool {
  day > @launches[game] and Market.all.any(market => {
    match (@regular(game, market, day - 1), @regular(game, market, day)) {
      (some(was), some(now)) => now > was
      (was, now) => was is none and now is not none
    }
  })
}

fn Model.is_fair(self, at: Int, game: Int) -> Bool {
  Promotion { first, last, rules, .. } = @promotions[at]
  if first < @launches[game] + rules.launch { return false }
  for day in first - rules.increase + 1..=first {
    if @rises_on(game, day) { return false }
  }

  for day in first + 1..=last {
    if Market.all.any(market => @prices.has((game, market.name, day))) { return false }
  }

  for day in first - rules.discount..=last {
    for i, other in @promotions {
      if i != at and other.target.games().has(game) and other.first <= day <= other.last {
        return false
      }
    }
  }

  true
}

pub fn Model.is_valid(self) -> Bool {
  for at, promotion in @promotions {
    if not promotion.target.games().all(game => @is_fair(at, game)) { return false }
  }

  true
}

pub fn Model.running(self, target: Target, day: Int) -> Promotion? {
  @promotions.first_where(one => one.target == target and one.first <= day <= one.last)
}

pub fn Model.price(self, target: Target, market: Market, day: Int) -> Int? {
  full = match target {
    :game(number) => try @regular(number, market, day)
    :bundle => (try @price(:game(0), market, day)) + (try @price(:game(1), market, day))
  }

  full - (full * (@running(target, day)?.percent else 0)).ceil_div(100)
}

pub fn Model.lowest(self, target: Target, market: Market, day: Int, lookback: Int) -> Int? {
  start = @running(target, day)?.first else day
  var seen = List<Int>()
  for ago in 1..=lookback {
    if @price(target, market, start - ago) is some(price) { seen.push(price) }
  }

  seen.min()
}
