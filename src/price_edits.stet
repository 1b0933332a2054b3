// Changing a game's prices and its launch, so long as every accepted sale still stands.
part of calendar

// Fails if a region's having this list, with this launch, would invalidate one of the sales.
fn check_prices(sales: [Sale], region: Str, list: PriceList, launch: Day) {
  claim succeeds == every sale in sales { waits_for_prices(sale, list, launch) }
  claim if fails Refusal(why) { blames_price(why, sales, region, list, launch) }

  for sale in sales {
    for at in 0..list.changes.size {
      if sale.span.first < list.wait_ends(at, launch, sale.waits)
          and list.changes[at].day <= sale.span.last {
        fail Refusal.invalidates(sale, by: price_block(region, list, at, launch))
      }
    }
  }
}

pub spec fn Calendar.has_price(self, region: Str, change: PriceChange) -> Bool {
  @prices.get(region) is some(list) and list.changes.has(change)
}

// What a region's prices would be after `set_price`.
pub fn Calendar.prices_with(self, region: Str, change: PriceChange) -> PriceList {
  claim every other: PriceChange {
    result.changes.has(other)
      == (other == change or (other.day != change.day and @has_price(region, other)))
  }

  if @prices.get(region) is some(list) { list.with_change(change) } else { PriceList(change) }
}

// The whole list is checked again, because a cut can turn the change after it into an increase.
pub fn Calendar.set_price(edit self, region: Str, change: PriceChange, today: Day) {
  claim keeps_history(old self, self, today), keeps_sales(old self, self, today)
  claim succeeds
    == (change.day > today and every sale in old @sales {
      waits_for_prices(sale, (old self).prices_with(region, change), old @launch)
    })

  claim if succeeds {
    @prices.get(region) == (old self).prices_with(region, change)
  }

  claim every other: Text {
    other == region or @prices.get(other) == (old @prices).get(other)
  }

  claim if fails Refusal(why) {
    if change.day <= today {
      why is :too_late(earliest) and earliest == today + 1
    } else {
      blames_price(why, @sales, region, @prices_with(region, change), @launch)
    }
  }

  if change.day <= today { fail Refusal.too_late(earliest: today + 1) }
  list = @prices_with(region, change)
  check_prices(@sales, region, list, @launch)
  @prices[region] = list
}

pub fn Calendar.cancel_price(edit self, region: Str, day: Day, today: Day) {
  claim keeps_history(old self, self, today), keeps_sales(old self, self, today)
  claim succeeds
    == (day > today
      and (old @prices).get(region)?.without_change(day) is some(rest)
      and every sale in old @sales { waits_for_prices(sale, rest, old @launch) })

  claim if succeeds {
    every change: PriceChange {
      @has_price(region, change) == (change.day != day and (old self).has_price(region, change))
    }
  }

  claim every other: Text {
    other == region or @prices.get(other) == (old @prices).get(other)
  }

  claim if fails Refusal(why) {
    match @prices.get(region)?.without_change(day) {
      none => why is :no_such_price
      some(_) if day <= today => why is :too_late(earliest) and earliest == today + 1
      some(rest) => blames_price(why, @sales, region, rest, @launch)
    }
  }

  list = @prices.get(region)?.without_change(day) else fail Refusal.no_such_price
  if day <= today { fail Refusal.too_late(earliest: today + 1) }
  check_prices(@sales, region, list, @launch)
  if list.changes.is_empty() { _ = @prices.swap_remove(region) } else { @prices[region] = list }
}

// An earlier launch mustn't pass a price, or the game would launch without it. So no move turns a
// price into an increase, and the sales needn't be checked against the prices again.
pub fn Calendar.move_launch(edit self, launch: Day, today: Day) {
  spec passes_a_price = any _, list in old @prices {
    any change in list.changes { launch < change.day <= old @launch }
  }

  claim keeps_history(old self, self, today), keeps_sales(old self, self, today)
  claim succeeds
    == (old @launch > today
      and launch > today
      and not passes_a_price
      and every sale in old @sales { waits_for_launch(sale, launch) })

  claim if succeeds { @launch == launch }
  claim if fails Refusal(why) {
    if @launch <= today {
      why is :already_launched
    } else if launch <= today {
      why is :too_late(earliest) and earliest == today + 1
    } else if passes_a_price {
      blames_passed_price(why, self, launch)
    } else {
      blames_launch(why, @sales, launch)
    }
  }

  if @launch <= today { fail Refusal.already_launched }
  if launch <= today { fail Refusal.too_late(earliest: today + 1) }
  for region, list in @prices {
    if list.changes.first_where(change => launch < change.day <= @launch) is some(passed) {
      fail Refusal.launch_passes_price(region, passed.day)
    }
  }

  block = Block.launch(launch)
  for sale in @sales {
    if block.stops(sale.span, sale.waits) { fail Refusal.invalidates(sale, by: block) }
  }

  @launch = launch
}
