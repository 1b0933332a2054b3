// Days in UTC. The rules count them as numbers, and requests and replies write them as dates.
import time

// 2999-12-31, which leaves room to add any wait and still have a date.
pub const final_day = 376_199

// Days since 1970-01-01.
pub type Day = Int where 0 <= it <= final_day

pub type Date = time.Date where 1970 <= it.year <= 2999, "must be from 1970 to 2999"

// The days from `first` through `last`.
pub data Span { first: Day, last: Day } where first <= last

pub fn Span.has(self, day: Int) -> Bool { @first <= day <= @last }

pub fn Span.covers(self, other: Span) -> Bool { @first <= other.first and other.last <= @last }

pub fn Span.overlaps(self, other: Span) -> Bool { @first <= other.last and other.first <= @last }

pub fn day_of(date: Date) -> Day { date.day_number() }

pub fn date_of(day: Int) -> time.Date { time.Date.from_day_number(day) }

pub fn day_at(now: Moment) -> Day {
  Day.of(time.date(now).day_number()) else panic("the clock is set between 1970 and 2999")
}

test "the days are exactly the dates that a request may have" {
  expect "{date_of(0)}" == "1970-01-01" and "{date_of(final_day)}" == "2999-12-31"
}

test "a day begins at midnight UTC" {
  expect day_at(Moment.epoch() + 24h - 1ms) == 0
  expect day_at(Moment.epoch() + 24h) == 1
}
