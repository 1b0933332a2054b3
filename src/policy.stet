// What the store's staff decide.
import json { Json }
import ./days { Span }

pub type RegionCode = Text where is_region_code(it), "must be 2 to 16 lower-case letters or hyphens"
pub type Currency = Text where is_currency(it), "must be 3 capital letters"
pub type LookbackDays = Int where 1 <= it <= 730

fn is_region_code(code: Str) -> Bool {
  2 <= code.size <= 16 and code.bytes.all(byte => byte is 'a'..='z' | '-')
}

fn is_currency(code: Str) -> Bool { code.size == 3 and code.bytes.all(byte => byte is 'A'..='Z') }

// A market with its own prices. A saving there is measured against the last `lookback_days`.
pub data Region { currency: Currency, lookback_days: LookbackDays }

pub type WaitDays = Int where 0 <= it <= 3_650

// How many whole days have to pass before a discount may begin. A launch or an increase happens as
// its day begins, and a discount lasts until its last day ends.
pub data Waits { after_launch: WaitDays, after_increase: WaitDays, after_discount: WaitDays }
pub Waits is Json

// These apply until staff set others.
pub const first_waits = Waits { after_launch: 30, after_increase: 30, after_discount: 30 }

// How long a sale lasts, counting its first and last days.
pub type SaleDays = Int where 1 <= it <= 3_650

// A new sale may last `days`, or longer if it lies wholly within one of the `seasons`.
pub data LengthLimit { days: SaleDays, seasons: List<Span> }

pub fn LengthLimit.allows(self, span: Span) -> Bool {
  span.last - span.first + 1 <= @days
    or @seasons.any(season => season.first <= span.first and span.last <= season.last)
}

pub type SeasonName = Text where 1 <= it.size <= 200

// A store-wide sale, such as the summer's. A product takes part by having a sale on its dates. It
// may have `waits` of its own.
pub data Season { name: SeasonName, span: Span, waits: Waits? = none }
