// The lemma by which a past price is proved to stand.
part of prices

pub proof fn later_changes_are_ignored(one: PriceList, other: PriceList, day: Int) {
  require every change: PriceChange {
    if change.day <= day { one.changes.has(change) == other.changes.has(change) }
  }

  claim one.amount_on(day) == other.amount_on(day)

  if one.changes.find_last_where(change => change.day <= day) is some(at) {
    if other.changes.find(one.changes[at]) is some(there) {
      prove every later in there + 1..other.changes.size { other.changes[later].day > day } by {
        prove other.changes[later].day > day or one.changes.has(other.changes[later])
      }
    }
  }
}
