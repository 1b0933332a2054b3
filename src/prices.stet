// A game's regular price in one region, as it changes over time.
part proofs/prices

import server/store
import ./days { Day }
import ./policy { Waits }

// In the smallest unit of the region's currency, such as cents.
pub type Amount = Int where 0 <= it <= 1_000_000_000_000

// The regular price is `amount` from the start of `day`.
pub data PriceChange { day: Day, amount: Amount }

pub type PriceList { pub readonly changes: List<PriceChange> }
  claim every at in 1..@changes.size { @changes[at - 1].day < @changes[at].day }

pub PriceList is store.Row, Equal

pub fn PriceList.new(first: PriceChange) -> PriceList { PriceList { changes: [first] } }

// Whether the change at `at` is the latest one made by `day`.
pub spec fn PriceList.is_in_force(self, at: Int, day: Int) -> Bool {
  0 <= at < @changes.size
    and @changes[at].day <= day
    and every later in at + 1..@changes.size { @changes[later].day > day }
}

// Returns none before the first price.
pub fn PriceList.amount_on(self, day: Int) -> Amount? {
  claim (result is none) == @changes.all(change => change.day > day)
  claim every at in 0..@changes.size {
    if @is_in_force(at, day) { result == @changes[at].amount }
  }

  made = @changes.partition_point(change => change.day <= day)
  if made == 0 { none } else { @changes[made - 1].amount }
}

// Whether the change at `at` raises the price of a game that's already out. A region's first price
// counts, or a game could open there at a high price just before a sale.
pub fn PriceList.is_increase(self, at: Int, launch: Day) -> Bool {
  require 0 <= at < @changes.size

  @changes[at].day > launch and (at == 0 or @changes[at].amount > @changes[at - 1].amount)
}

// The first day on which the change at `at` lets a sale begin.
pub fn PriceList.wait_ends(self, at: Int, launch: Day, waits: Waits) -> Int {
  require 0 <= at < @changes.size

  @changes[at].day + if @is_increase(at, launch) { waits.after_increase } else { 0 }
}

// Returns the list with this change, in place of any other on the same day.
pub fn PriceList.with_change(self, change: PriceChange) -> PriceList {
  claim every other: PriceChange {
    result.changes.has(other)
      == (other == change or (other.day != change.day and @changes.has(other)))
  }

  var changes = copy @changes
  at = changes.partition_point(other => other.day < change.day)
  if at < changes.size and changes[at].day == change.day {
    changes[at] = change
  } else {
    changes.insert(at, change)
  }

  PriceList { changes }
}

// Returns none if there's no change on that day.
pub fn PriceList.without_change(self, day: Day) -> PriceList? {
  claim (result is none) == @changes.all(change => change.day != day)
  claim if result is some(rest) {
    every change: PriceChange {
      rest.changes.has(change) == (change.day != day and @changes.has(change))
    }
  }

  var changes = copy @changes
  _ = changes.remove(try changes.find_where(change => change.day == day))
  PriceList { changes }
}

test "a price lasts until the next, in whatever order they were set" {
  list = PriceList(PriceChange { day: 20, amount: 700 })
    .with_change(PriceChange { day: 10, amount: 900 })
    .with_change(PriceChange { day: 20, amount: 500 })
  expect [9, 10, 19, 20].map(day => list.amount_on(day)) == [none, 900, 900, 500]

  expect list.without_change(20)?.amount_on(20) == 900
  expect list.without_change(19) is none
}
