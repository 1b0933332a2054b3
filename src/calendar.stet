// One game's launch, prices and accepted sales. Calendar's claims say what every one of them obeys,
// and only the edits in this module's parts can change one.
part sale_edits, price_edits, proofs/calendar

import server/store
import ./blocks { Block, obstacle }
import ./days { Day, Span }
import ./history { is_extension, keeps_history, keeps_sales }
import ./policy { WaitPolicy, Waits }
import ./price_waits { all_wait_for_prices }
import ./prices { Amount, PriceChange, PriceList }
import ./reasons {
  blames_launch, blames_passed_price, blames_price, denies_sale_edit, describes_price, is_true_of,
  stops_extension, stops_sale,
}
import ./refusals { PastLaunch, Refusal, SaleEdit }
import ./sales { Sale }

pub type Calendar {
  pub readonly launch: Day,
  pub readonly prices: Map<Text, PriceList>,  // by region
  pub readonly sales: List<Sale> = [],
}
  claim every sale in @sales { waits_for_launch(sale, @launch) }
  claim every at in 1..@sales.size { waits_for_discount(@sales[at], @sales[at - 1]) }
  claim all_wait_for_prices(@sales, @prices, @launch)
  // The same, plainly. The store can't test an `every` over a type, so this one is only proved.
  claim every sale: Sale {
    if @sales.has(sale) {
      every _, list in @prices { waits_for_prices(sale, list, @launch) }
    }
  }
  // These cover an edit that's added later too. Each field has its own edits, and only a withdrawal
  // or an extension drops or alters an accepted sale.
  claim every method except [move_launch] { @launch == old @launch }
  claim every method except [set_price, cancel_price] { identical(@prices, old @prices) }
  claim every method except [book, withdraw, extend] { @sales == old @sales }
  claim every method { succeeds or identical(self, old self) }
  // The harm: a launch is brought forward, and the game launches at another price, or elsewhere.
  claim every method { @launch >= old @launch or launch_alike(old self, self) }

pub Calendar is store.Row, Equal

// Whether the two are sold in the same regions on their launch days, at the same regular prices.
pub spec fn launch_alike(one: Calendar, other: Calendar) -> Bool {
  every region: Text {
    one.prices.get(region)?.amount_on(one.launch)
      == other.prices.get(region)?.amount_on(other.launch)
  }
}

pub spec fn waits_for_launch(sale: Sale, launch: Int) -> Bool {
  sale.span.first - launch >= sale.waits.after_launch
}

pub spec fn waits_for_discount(sale: Sale, earlier: Sale) -> Bool {
  sale.span.first - (earlier.span.last + 1) >= sale.waits.after_discount
}

// No price changes partway through the sale, and none has gone up too recently before it.
pub spec fn waits_for_prices(sale: Sale, list: PriceList, launch: Int) -> Bool {
  every at in 0..list.changes.size {
    change = list.changes[at]
    went_up = change.day > launch and (at == 0 or list.changes[at - 1].amount < change.amount)
    wait = if went_up { sale.waits.after_increase } else { 0 }
    change.day > sale.span.last or sale.span.first - change.day >= wait
  }
}

// Whether the rules let this sale be added: it's in the future, it has waited for all that comes
// before it, and every accepted sale after it will still have waited.
pub spec fn Calendar.allows(self, sale: Sale, today: Day) -> Bool {
  sale.span.first > today
    and waits_for_launch(sale, @launch)
    and every _, list in @prices { waits_for_prices(sale, list, @launch) }
    and every other in @sales {
      waits_for_discount(sale, other) or waits_for_discount(other, sale)
    }
}

// Whether the rules let this sale take the place of the one that begins on the same day. It's as
// `allows`, but the sale may have begun.
pub spec fn Calendar.allows_instead(self, sale: Sale) -> Bool {
  waits_for_launch(sale, @launch)
    and every _, list in @prices { waits_for_prices(sale, list, @launch) }
    and every other in @sales {
      other.span.first == sale.span.first
        or waits_for_discount(sale, other)
        or waits_for_discount(other, sale)
    }
}

// A game that has these prices from today, and goes on sale at them when it launches.
pub fn Calendar.new(launch: Day, amounts: Map<Text, Amount>, today: Day) -> Calendar {
  claim succeeds == (launch >= today)
  claim if fails PastLaunch(why) { why.earliest == today }
  claim if succeeds { result.launch == launch and result.sales.is_empty() }
  claim if succeeds {
    every region: Text {
      result.prices.get(region)?.changes
        == amounts.get(region).map(amount => [PriceChange { day: today, amount }])
    }
  }

  if launch < today { fail PastLaunch { earliest: today } }

  var prices = Map<Text, PriceList>()
  for region, amount in amounts {
    prices[region] = PriceList(PriceChange { day: today, amount })
  }

  Calendar { launch, prices }
}

fn price_block(region: Str, list: PriceList, at: Int, launch: Day) -> Block {
  require 0 <= at < list.changes.size
  claim every waits: Waits { describes_price(result, region, list, launch, waits) }

  day = list.changes[at].day
  if list.is_increase(at, launch) {
    if at == 0 { :first_price(region, day) } else { :increase(region, day) }
  } else if at > 0 and list.changes[at].amount == list.changes[at - 1].amount {
    :same_price(region, day)
  } else {
    :price_change(region, day)
  }
}

// All that can stand in the way of a sale.
pub fn Calendar.blocks(self, today: Day) -> List<Block> {
  claim every sale: Sale {
    @allows(sale, today) == not result.any(block => block.stops(sale.span, sale.waits))
  }

  claim every sale: Sale {
    if @sales.any(was => was.span.first == sale.span.first) {
      @allows_instead(sale)
        == not result.any(block => block.stops_replacement(sale.span, sale.waits))
    }
  }

  claim every block in result {
    every waits: Waits { is_true_of(block, self, waits, today) }
  }

  claim result.has(:past(today))

  var found: List<Block> = [:past(today), :launch(@launch)]
  for region, list in @prices {
    for at in 0..list.changes.size { found.push(price_block(region, list, at, @launch)) }
  }

  for sale in @sales {
    end_before = sale.span.first - sale.waits.after_discount
    found.push(:later_sale(sale.span, end_before))
    found.push(:discount(sale.span, end_before))
  }

  // These steps prove the claim on a replacement, first one way and then the other.
  prove every block in found {
    every waits: Waits { is_true_of(block, self, waits, today) }
  }

  prove every sale: Sale {
    every block in found {
      if @allows_instead(sale) and @sales.any(was => was.span.first == sale.span.first) {
        not block.stops_replacement(sale.span, sale.waits)
      }
    }
  }

  prove found.has(:launch(@launch))
  prove every sale: Sale {
    every _, list in @prices {
      waits_for_prices(sale, list, @launch)
        or found.any(block => block.stops_replacement(sale.span, sale.waits))
    }
  }

  prove every sale in @sales {
    end_before = sale.span.first - sale.waits.after_discount
    found.has(:later_sale(sale.span, end_before)) and found.has(:discount(sale.span, end_before))
  }

  found
}
