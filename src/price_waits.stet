// A quick test that a calendar's sales have waited for its prices. The store runs it on each game
// that it loads or writes, while other writers wait, so it doesn't try every price with every sale.
import ./calendar { waits_for_prices }
import ./days { Day }
import ./prices { PriceList }
import ./sales { Sale }

fn last_day_for_increase(sale: Sale) -> Int { sale.span.first - sale.waits.after_increase }

// For each sale, the last day for an increase that it and all the later ones have waited for.
fn last_days_for_increase(sales: [Sale]) -> List<Int> {
  claim result.size == sales.size and every at, day in result {
    every later in at..sales.size { day <= last_day_for_increase(sales[later]) }
      and any later in at..sales.size { day == last_day_for_increase(sales[later]) }
  }

  var days = sales.map(last_day_for_increase)
  for at in reverse 1..days.size { days[at - 1] = min(days[at - 1], days[at]) }
  days
}

spec fn are_in_order(sales: [Sale]) -> Bool {
  every at in 1..sales.size { sales[at - 1].span.last < sales[at].span.first }
}

pub fn all_wait_for_prices(sales: [Sale], prices: Map<Text, PriceList>, launch: Day) -> Bool {
  claim never panics
  claim terminates
  claim if are_in_order(sales) {
    result == every _, list in prices {
      every sale in sales { waits_for_prices(sale, list, launch) }
    }
  }

  increase_by = last_days_for_increase(sales)
  for _, list in prices {
    for at, change in list.changes {
      invariant if are_in_order(sales) {
        every done in 0..at {
          every sale in sales {
            list.changes[done].day > sale.span.last
              or list.wait_ends(done, launch, sale.waits) <= sale.span.first
          }
        }
      }

      next = sales.partition_point(sale => sale.span.last < change.day)
      sale = sales.get(next) else continue
      last_day = if list.is_increase(at, launch) { increase_by[next] } else { sale.span.first }
      if change.day > last_day { return false }
    }
  }

  true
}
