// What it means for the reason in a refusal to be true. These are only for claims, and share no
// code with what finds the reasons.
import ./blocks { Block }
import ./calendar { Calendar }
import ./days { Day }
import ./policy { Waits }
import ./prices { PriceList }
import ./refusals { Refusal }
import ./sales { Sale }

pub spec fn describes_launch(block: Block, launch: Day, waits: Waits) -> Bool {
  block == :launch(launch)
    and block.from() == 0
    and block.until(waits) == launch + waits.after_launch
}

// The block names the region and the day of a change in its list, says rightly what the price does
// then, and lasts as long as its wait.
pub spec fn describes_price(
  block: Block,
  region: Str,
  list: PriceList,
  launch: Day,
  waits: Waits,
) -> Bool {
  any at, change in list.changes {
    is_first = change.day > launch and at == 0
    went_up = change.day > launch and at > 0 and list.changes[at - 1].amount < change.amount
    is_same = at > 0 and list.changes[at - 1].amount == change.amount
    wait = if is_first or went_up { waits.after_increase } else { 0 }
    block.from() == change.day and block.until(waits) == change.day + wait and match block {
      :increase(named, day) => went_up and named == region and day == change.day
      :first_price(named, day) => is_first and named == region and day == change.day
      :same_price(named, day) => is_same and named == region and day == change.day
      :price_change(named, day) =>
        not (is_first or went_up or is_same) and named == region and day == change.day
      else => false
    }
  }
}

// What the block names is in the calendar, and its dates are those that follow from that for a new
// sale under `waits`.
pub spec fn is_true_of(block: Block, calendar: Calendar, waits: Waits, today: Day) -> Bool {
  match block {
    :past(_) => block.from() == 0 and block.until(waits) == today + 1
    :launch(_) => describes_launch(block, calendar.launch, waits)
    :increase(region, _)
      | :first_price(region, _)
      | :price_change(region, _)
      | :same_price(region, _) => calendar.prices.get(region) is some(list)
        and describes_price(block, region, list, calendar.launch, waits)
    :discount(span, end_before) => any sale in calendar.sales {
      sale.span == span
        and end_before == span.first - sale.waits.after_discount
        and block.from() == span.first
        and block.until(waits) == span.last + 1 + waits.after_discount
    }
    :later_sale(span, end_before) => any sale in calendar.sales {
      sale.span == span
        and end_before == span.first - sale.waits.after_discount
        and block.from() == span.first - sale.waits.after_discount
        and block.until(waits) == span.first
    }
  }
}

// The refusal gives a true reason that stops this sale.
pub spec fn stops_sale(refusal: Refusal, calendar: Calendar, sale: Sale, today: Day) -> Bool {
  refusal is :blocked(named, block)
    and named == sale
    and block.stops(sale.span, sale.waits)
    and is_true_of(block, calendar, sale.waits, today)
}

// The refusal gives a true reason that stops an accepted sale from becoming `longer`. That's never
// that it has begun, or that it's in its own way.
pub spec fn stops_extension(
  refusal: Refusal,
  calendar: Calendar,
  longer: Sale,
  today: Day,
) -> Bool {
  refusal is :cannot_extend(named, block)
    and named == longer
    and block.stops(longer.span, longer.waits)
    and is_true_of(block, calendar, longer.waits, today)
    and match block {
      :past(_) => false
      :discount(other, _) => other.last < longer.span.first
      :later_sale(other, _) => other.first > longer.span.first
      else => true
    }
}

// The refusal names one of the sales, and a change in the region's list that would stop it.
pub spec fn blames_price(
  refusal: Refusal,
  sales: [Sale],
  region: Str,
  list: PriceList,
  launch: Day,
) -> Bool {
  refusal is :invalidates(sale, block)
    and sales.has(sale)
    and block.stops(sale.span, sale.waits)
    and describes_price(block, region, list, launch, sale.waits)
}

// The refusal names one of the sales, which this launch would stop.
pub spec fn blames_launch(refusal: Refusal, sales: [Sale], launch: Day) -> Bool {
  refusal is :invalidates(sale, block)
    and sales.has(sale)
    and block.stops(sale.span, sale.waits)
    and describes_launch(block, launch, sale.waits)
}

// The refusal names a price that's dated after this launch, and no later than the game's.
pub spec fn blames_passed_price(refusal: Refusal, calendar: Calendar, launch: Day) -> Bool {
  refusal is :launch_passes_price(region, day)
    and launch < day <= calendar.launch
    and calendar.prices.get(region) is some(list)
    and any change in list.changes { change.day == day }
}

// The refusal says rightly why the sale that begins on `first` can't be withdrawn or extended. To
// a bundle, a sale that isn't its own doesn't exist.
pub spec fn denies_sale_edit(
  refusal: Refusal,
  sales: [Sale],
  first: Day,
  bundle: Text?,
  today: Day,
) -> Bool {
  match refusal {
    :sale_is_over => any sale in sales {
      sale.span.first == first and sale.bundle == bundle and sale.span.last < today
    }
    :sale_is_a_bundles(_) => bundle is none
      and any sale in sales { sale.span.first == first and sale.bundle is not none }
    :no_such_sale => every sale in sales {
      sale.span.first != first or (bundle is not none and sale.bundle != bundle)
    }
    else => false
  }
}
