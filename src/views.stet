// The parts of requests and replies that several routes share.
import error
import json { Json }
import time
import server/http
import ./days { Date, Day, Span, date_of, day_of }
import ./policy { Waits }
import ./sales { Sale }

pub type PageSize = Int where 1 <= it <= 200
pub data PageWanted is http.Query { from: Text = "", limit: PageSize = 50 }

pub fn span_between(first_day: Date, last_day: Date) -> Span {
  (first, last) = (day_of(first_day), day_of(last_day))
  if last < first { fail error.bad_request("last_day can't be before first_day") }
  Span { first, last }
}

pub type SaleStatus = upcoming | running | ended

pub data SaleView is Json {
  first_day: time.Date,
  last_day: time.Date,
  percent: Int,
  status: SaleStatus,
  waiting_periods: Waits,
  bundle: Text?,
}

pub fn sale_view(sale: Sale, today: Day) -> SaleView {
  Span { first, last } = sale.span
  SaleView {
    first_day: date_of(first),
    last_day: date_of(last),
    percent: sale.percent,
    status: if today < first { :upcoming } else if today <= last { :running } else { :ended },
    waiting_periods: sale.waits,
    bundle: sale.bundle,
  }
}
