// One game's launch, prices and accepted sales. Only this module can change a Calendar, and its
// claims say what every one of them obeys.
part proofs/calendar

import server/store
import ./blocks { Block, obstacle }
import ./days { Day, Span }
import ./history { is_extension, keeps_history, keeps_sales }
import ./policy { WaitPolicy, Waits }
import ./price_waits { all_wait_for_prices }
import ./prices { Amount, PriceChange, PriceList }
import ./reasons {
  blames_launch, blames_passed_price, blames_price, denies_sale_edit, describes_price, is_true_of,
  stops_extension, stops_sale,
}
import ./refusals { PastLaunch, Refusal, SaleEdit }
import ./sales { Sale }

pub type Calendar {
  pub readonly launch: Day,
  pub readonly prices: Map<Text, PriceList>,  // by region
  pub readonly sales: List<Sale> = [],
}
  claim every sale in @sales { waits_for_launch(sale, @launch) }
  claim every at in 1..@sales.size { waits_for_discount(@sales[at], @sales[at - 1]) }
  claim all_wait_for_prices(@sales, @prices, @launch)
  // The same, plainly. The store can't test an `every` over a type, so this one is only proved.
  claim every sale: Sale {
    if @sales.has(sale) {
      every _, list in @prices { waits_for_prices(sale, list, @launch) }
    }
  }
  // These cover an edit that's added later too. Each part has its own edits, and only a withdrawal
  // or an extension drops or alters an accepted sale.
  claim every method except [move_launch] { @launch == old @launch }
  claim every method except [set_price, cancel_price] { identical(@prices, old @prices) }
  claim every method except [book, withdraw, extend] { @sales == old @sales }
  claim every method { succeeds or identical(self, old self) }
  // The harm: a launch is brought forward, and the game launches at another price, or elsewhere.
  claim every method { @launch >= old @launch or launch_alike(old self, self) }

pub Calendar is store.Row, Equal

// Whether the two are sold in the same regions on their launch days, at the same regular prices.
spec fn launch_alike(one: Calendar, other: Calendar) -> Bool {
  every region: Text {
    one.prices.get(region)?.amount_on(one.launch)
      == other.prices.get(region)?.amount_on(other.launch)
  }
}

pub spec fn waits_for_launch(sale: Sale, launch: Int) -> Bool {
  sale.span.first - launch >= sale.waits.after_launch
}

pub spec fn waits_for_discount(sale: Sale, earlier: Sale) -> Bool {
  sale.span.first - (earlier.span.last + 1) >= sale.waits.after_discount
}

// No price changes partway through the sale, and none has gone up too recently before it.
pub spec fn waits_for_prices(sale: Sale, list: PriceList, launch: Int) -> Bool {
  every at in 0..list.changes.size {
    change = list.changes[at]
    went_up = change.day > launch and (at == 0 or list.changes[at - 1].amount < change.amount)
    wait = if went_up { sale.waits.after_increase } else { 0 }
    change.day > sale.span.last or sale.span.first - change.day >= wait
  }
}

// Whether the rules let this sale be added: it's in the future, it has waited for all that comes
// before it, and every accepted sale after it will still have waited.
pub spec fn Calendar.allows(self, sale: Sale, today: Day) -> Bool {
  sale.span.first > today
    and waits_for_launch(sale, @launch)
    and every _, list in @prices { waits_for_prices(sale, list, @launch) }
    and every other in @sales {
      waits_for_discount(sale, other) or waits_for_discount(other, sale)
    }
}

// The harm that the waits are there to prevent, for any two sales and not just neighbors.
pub proof fn discounts_keep_their_distance(calendar: Calendar) {
  claim every later in 0..calendar.sales.size {
    every earlier in 0..later {
      (a, b) = (calendar.sales[earlier], calendar.sales[later])
      a.span.last < b.span.first and b.span.first - a.span.last > b.waits.after_discount
    }
  }
}

// The harm that a season's waits mustn't do: to let off a sale that has a day outside the season,
// or to forgive something that happened after the season had begun.
pub proof fn seasons_forgive_only_what_came_before(
  calendar: Calendar,
  policy: WaitPolicy,
  sale: Sale,
  today: Day,
) {
  require sale.waits == policy.waits_for(sale.span), calendar.allows(sale, today)

  spec usual = policy.store
  spec first = sale.span.first
  claim first - calendar.launch >= usual.after_launch
    or is_forgiven(calendar.launch, sale.span, policy)
  claim every _, list in calendar.prices {
    every at, change in list.changes {
      if list.is_increase(at, calendar.launch) and change.day <= sale.span.last {
        first - change.day >= usual.after_increase or is_forgiven(change.day, sale.span, policy)
      }
    }
  }

  claim every other in calendar.sales {
    if other.span.first <= sale.span.last {
      first - other.span.last > usual.after_discount
        or is_forgiven(other.span.last + 1, sale.span, policy)
    }
  }
}

// Whether a season that has its own waits has all of the sale's days, and didn't begin before
// `day`.
spec fn is_forgiven(day: Int, sale: Span, policy: WaitPolicy) -> Bool {
  any season in policy.seasons {
    day <= season.span.first <= sale.first and sale.last <= season.span.last
  }
}

// A game that has these prices from today, and goes on sale at them when it launches.
pub fn Calendar.new(launch: Day, amounts: Map<Text, Amount>, today: Day) -> Calendar {
  claim succeeds == (launch >= today)
  claim if fails PastLaunch(why) { why.earliest == today }
  claim if succeeds { result.launch == launch and result.sales.is_empty() }
  claim if succeeds {
    every region: Text {
      result.prices.get(region)?.changes
        == amounts.get(region).map(amount => [PriceChange { day: today, amount }])
    }
  }

  if launch < today { fail PastLaunch { earliest: today } }

  var prices = Map<Text, PriceList>()
  for region, amount in amounts {
    prices[region] = PriceList(PriceChange { day: today, amount })
  }

  Calendar { launch, prices }
}

fn price_block(region: Str, list: PriceList, at: Int, launch: Day) -> Block {
  require 0 <= at < list.changes.size
  claim every waits: Waits { describes_price(result, region, list, launch, waits) }

  day = list.changes[at].day
  if list.is_increase(at, launch) {
    if at == 0 { :first_price(region, day) } else { :increase(region, day) }
  } else if at > 0 and list.changes[at].amount == list.changes[at - 1].amount {
    :same_price(region, day)
  } else {
    :price_change(region, day)
  }
}

// All that can stand in the way of a sale.
pub fn Calendar.blocks(self, today: Day) -> List<Block> {
  claim every sale: Sale {
    @allows(sale, today) == not result.any(block => block.stops(sale.span, sale.waits))
  }

  claim every sale: Sale {
    if @sales.any(was => was.span.first == sale.span.first) {
      @allows_instead(sale)
        == not result.any(block => block.stops_replacement(sale.span, sale.waits))
    }
  }

  claim every block in result {
    every waits: Waits { is_true_of(block, self, waits, today) }
  }

  var found: List<Block> = [:past(today), :launch(@launch)]
  for region, list in @prices {
    for at in 0..list.changes.size { found.push(price_block(region, list, at, @launch)) }
  }

  for sale in @sales {
    end_before = sale.span.first - sale.waits.after_discount
    found.push(:later_sale(sale.span, end_before))
    found.push(:discount(sale.span, end_before))
  }

  found
}

pub fn Calendar.book(edit self, sale: Sale, today: Day) {
  claim keeps_history(old self, self, today), keeps_sales(old self, self, today)
  claim succeeds == (old self).allows(sale, today)
  claim if succeeds { is_permutation(@sales, old @sales + [sale]) }
  claim if fails Refusal(why) { stops_sale(why, old self, sale, today) }

  if obstacle(@blocks(today), sale.span, sale.waits) is some(block) {
    fail Refusal.blocked(sale, by: block)
  }

  @sales.insert(@sales.partition_point(other => other.span.first < sale.span.first), sale)
}

// Whether the game has a sale that begins on `first`, isn't over, and is this bundle's. With no
// `bundle`, it has to be the game's own. Only such a sale can be withdrawn or extended.
pub spec fn Calendar.has_editable_sale(self, first: Day, bundle: Text?, today: Day) -> Bool {
  any sale in @sales {
    sale.span.first == first and sale.bundle == bundle and sale.span.last >= today
  }
}

// The position of that sale.
pub fn Calendar.find_editable(
  self,
  first: Day,
  bundle: Text?,
  wanted: SaleEdit,
  today: Day,
) -> Int {
  claim succeeds == @has_editable_sale(first, bundle, today)
  claim if succeeds {
    @sales.get(result) is some(sale)
      and sale.span.first == first
      and sale.bundle == bundle
      and sale.span.last >= today
      and every other in @sales { other.span.first != first or other == sale }
  }

  claim if fails Refusal(why) { denies_sale_edit(why, @sales, first, bundle, today) }

  at = @sales.find_where(sale => sale.span.first == first) else fail Refusal.no_such_sale
  if @sales[at].bundle != bundle {
    fail if bundle is none { Refusal.sale_is_a_bundles(wanted) } else { Refusal.no_such_sale }
  }

  if @sales[at].span.last < today { fail Refusal.sale_is_over }
  at
}

// Whether `after` is `before` but for the sale that begins on `first`, which has gone if it hadn't
// begun, and otherwise ends today for good.
pub spec fn is_withdrawal(before: [Sale], after: [Sale], first: Day, today: Day) -> Bool {
  any at, sale in before {
    sale.span.first == first
      and if first > today {
        after == before.without(at)
      } else {
        ended = Sale { ..sale, span: Span { first, last: today }, is_withdrawn: true }
        after == before.with_item_at(at, ended)
      }
  }
}

// Drops the sale that begins on `first`. If it has begun, it ends tonight instead, since buyers
// have already paid its price.
pub fn Calendar.withdraw(edit self, first: Day, bundle: Text?, today: Day) {
  claim keeps_history(old self, self, today), keeps_sales(old self, self, today)
  claim every sale in old @sales { sale.span.first == first or @sales.has(sale) }
  claim every sale: Sale {
    sale.bundle == bundle or @sales.has(sale) == (old @sales).has(sale)
  }

  claim succeeds == (old self).has_editable_sale(first, bundle, today)
  claim if succeeds { is_withdrawal(old @sales, @sales, first, today) }
  claim if fails Refusal(why) { denies_sale_edit(why, @sales, first, bundle, today) }

  at = @find_editable(first, bundle, :withdraw, today)
  if first > today {
    _ = @sales.remove(at)
  } else {
    @sales[at] = Sale { ..@sales[at], span: Span { first, last: today }, is_withdrawn: true }
  }
}

// Whether the rules let this sale take the place of the one that begins on the same day. It's as
// `allows`, but the sale may have begun.
pub spec fn Calendar.allows_instead(self, sale: Sale) -> Bool {
  waits_for_launch(sale, @launch)
    and every _, list in @prices { waits_for_prices(sale, list, @launch) }
    and every other in @sales {
      other.span.first == sale.span.first
        or waits_for_discount(sale, other)
        or waits_for_discount(other, sale)
    }
}

// Whether `after` has `now` in the place of `was`, and is otherwise `before`.
pub spec fn is_replaced(before: [Sale], after: [Sale], was: Sale, now: Sale) -> Bool {
  after.size == before.size and every sale: Sale {
    after.has(sale) == (sale == now or (sale != was and before.has(sale)))
  }
}

// Puts `longer` in the place of `sale`, or names the earliest thing that stands in its way.
pub fn Calendar.extend(edit self, sale: Sale, longer: Sale, today: Day) {
  proved require is_extension(sale, longer, today)
  claim keeps_history(old self, self, today), keeps_sales(old self, self, today)
  claim succeeds == ((old @sales).has(sale) and (old self).allows_instead(longer))
  claim if succeeds { is_replaced(old @sales, @sales, sale, longer) }
  claim if fails Refusal(why) {
    if @sales.has(sale) { stops_extension(why, self, longer, today) } else { why is :no_such_sale }
  }

  at = @sales.find(sale) else fail Refusal.no_such_sale
  in_the_way = @blocks(today).filter(block => block.stops_replacement(longer.span, longer.waits))
  if in_the_way.min_by(block => block.from()) is some(block) {
    fail Refusal.cannot_extend(to: longer, by: block)
  }

  @sales[at] = longer
}

// Fails if a region's having this list, with this launch, would invalidate one of the sales.
fn check_prices(sales: [Sale], region: Str, list: PriceList, launch: Day) {
  claim succeeds == every sale in sales { waits_for_prices(sale, list, launch) }
  claim if fails Refusal(why) { blames_price(why, sales, region, list, launch) }

  for sale in sales {
    for at in 0..list.changes.size {
      if sale.span.first < list.wait_ends(at, launch, sale.waits)
          and list.changes[at].day <= sale.span.last {
        fail Refusal.invalidates(sale, by: price_block(region, list, at, launch))
      }
    }
  }
}

pub spec fn Calendar.has_price(self, region: Str, change: PriceChange) -> Bool {
  @prices.get(region) is some(list) and list.changes.has(change)
}

// What a region's prices would be after `set_price`.
pub fn Calendar.prices_with(self, region: Str, change: PriceChange) -> PriceList {
  claim every other: PriceChange {
    result.changes.has(other)
      == (other == change or (other.day != change.day and @has_price(region, other)))
  }

  if @prices.get(region) is some(list) { list.with_change(change) } else { PriceList(change) }
}

// The whole list is checked again, because a cut can turn the change after it into an increase.
pub fn Calendar.set_price(edit self, region: Str, change: PriceChange, today: Day) {
  claim keeps_history(old self, self, today), keeps_sales(old self, self, today)
  claim succeeds
    == (change.day > today and every sale in old @sales {
      waits_for_prices(sale, (old self).prices_with(region, change), old @launch)
    })

  claim if succeeds {
    @prices.get(region) == (old self).prices_with(region, change)
  }

  claim every other: Text {
    other == region or @prices.get(other) == (old @prices).get(other)
  }

  claim if fails Refusal(why) {
    if change.day <= today {
      why is :too_late(earliest) and earliest == today + 1
    } else {
      blames_price(why, @sales, region, @prices_with(region, change), @launch)
    }
  }

  if change.day <= today { fail Refusal.too_late(earliest: today + 1) }
  list = @prices_with(region, change)
  check_prices(@sales, region, list, @launch)
  @prices[region] = list
}

pub fn Calendar.cancel_price(edit self, region: Str, day: Day, today: Day) {
  claim keeps_history(old self, self, today), keeps_sales(old self, self, today)
  claim succeeds
    == (day > today
      and (old @prices).get(region)?.without_change(day) is some(rest)
      and every sale in old @sales { waits_for_prices(sale, rest, old @launch) })

  claim if succeeds {
    every change: PriceChange {
      @has_price(region, change) == (change.day != day and (old self).has_price(region, change))
    }
  }

  claim every other: Text {
    other == region or @prices.get(other) == (old @prices).get(other)
  }

  claim if fails Refusal(why) {
    match @prices.get(region)?.without_change(day) {
      none => why is :no_such_price
      some(_) if day <= today => why is :too_late(earliest) and earliest == today + 1
      some(rest) => blames_price(why, @sales, region, rest, @launch)
    }
  }

  list = @prices.get(region)?.without_change(day) else fail Refusal.no_such_price
  if day <= today { fail Refusal.too_late(earliest: today + 1) }
  check_prices(@sales, region, list, @launch)
  if list.changes.is_empty() { _ = @prices.swap_remove(region) } else { @prices[region] = list }
}

// An earlier launch mustn't pass a price, or the game would launch without it. So no move turns a
// price into an increase, and the sales needn't be checked against the prices again.
pub fn Calendar.move_launch(edit self, launch: Day, today: Day) {
  spec passes_a_price = any _, list in old @prices {
    any change in list.changes { launch < change.day <= old @launch }
  }

  claim keeps_history(old self, self, today), keeps_sales(old self, self, today)
  claim succeeds
    == (old @launch > today
      and launch > today
      and not passes_a_price
      and every sale in old @sales { waits_for_launch(sale, launch) })

  claim if succeeds { @launch == launch }
  claim if fails Refusal(why) {
    if @launch <= today {
      why is :already_launched
    } else if launch <= today {
      why is :too_late(earliest) and earliest == today + 1
    } else if passes_a_price {
      blames_passed_price(why, self, launch)
    } else {
      blames_launch(why, @sales, launch)
    }
  }

  if @launch <= today { fail Refusal.already_launched }
  if launch <= today { fail Refusal.too_late(earliest: today + 1) }
  for region, list in @prices {
    if list.changes.first_where(change => launch < change.day <= @launch) is some(passed) {
      fail Refusal.launch_passes_price(region, passed.day)
    }
  }

  block = Block.launch(launch)
  for sale in @sales {
    if block.stops(sale.span, sale.waits) { fail Refusal.invalidates(sale, by: block) }
  }

  @launch = launch
}
