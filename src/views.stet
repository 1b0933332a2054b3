// The parts of requests and replies that several routes share.
import error
import json { Json }
import time
import server/http
import ./blocks { Block }
import ./calendar { Calendar, Refusal, Sale }
import ./days { Date, Day, Span, date_of, day_of }
import ./policy { WaitPolicy, Waits }
import ./product { Item }

pub type PageSize = Int where 1 <= it <= 200
pub data PageWanted is http.Query { from: Text = "", limit: PageSize = 50 }

pub fn span_between(first_day: Date, last_day: Date) -> Span {
  (first, last) = (day_of(first_day), day_of(last_day))
  if last < first { fail error.bad_request("last_day can't be before first_day") }
  Span { first, last }
}

pub type SaleStatus = upcoming | running | ended

pub data SaleView is Json {
  first_day: time.Date,
  last_day: time.Date,
  percent: Int,
  status: SaleStatus,
  waiting_periods: Waits,
  bundle: Text?,
}

pub fn sale_view(sale: Sale, today: Day) -> SaleView {
  Span { first, last } = sale.span
  SaleView {
    first_day: date_of(first),
    last_day: date_of(last),
    percent: sale.percent,
    status: if today < first { :upcoming } else if today <= last { :running } else { :ended },
    waiting_periods: sale.waits,
    bundle: sale.bundle,
  }
}

// Why a sale can't run: a code for programs, and a sentence for people.
pub data Reason is Json { cause: Text, message: Text }

fn span_text(span: Span) -> Text { "from {date_of(span.first)} through {date_of(span.last)}" }

// Why a new sale can't run on these days.
pub fn reason(block: Block, sale: Span, policy: WaitPolicy, today: Day) -> Reason {
  (soonest, usual) = (block.first_chance(policy, today), block.until(policy.store))
  var waiting = "so no discount may begin until {date_of(soonest)}"
  if soonest < usual {
    waiting += ", and before {date_of(usual)} only one wholly within a season whose waits allow it"
  }

  described(block, sale, waiting)
}

// Why the accepted sale on these days couldn't run. The end of its own wait is only said to be
// every discount's if a new sale in its place would be told that day, and nothing else stops one.
fn harm_to_sale(
  block: Block,
  sale: Sale,
  calendar: Calendar,
  policy: WaitPolicy,
  today: Day,
) -> Reason {
  until = date_of(block.until(sale.waits))
  waits = policy.waits_for(sale.span)
  speaks_for_all = block.first_chance(policy, today) == block.until(sale.waits)
    and not calendar.blocks(today).any(other => other.stops_replacement(sale.span, waits))
  if speaks_for_all {
    described(block, sale.span, "so no discount may begin until {until}")
  } else {
    described(block, sale.span, "and this sale's own wait would last until {until}")
  }
}

// Why an accepted sale can't be extended to these days. It has waited for all that came before it,
// so any of that only stands in its way if it now has to wait longer.
fn bar_to_extension(block: Block, sale: Sale) -> Reason {
  described(
    block,
    sale.span,
    "and the sale's shorter waits don't cover the extra days, "
      + "so its wait would last until {date_of(block.until(sale.waits))}",
  )
}

// If the sale has to wait for the block's cause, the sentence ends with `waiting`. It doesn't wait
// for one that comes after its first day, and only has to end sooner.
fn described(block: Block, sale: Span, waiting: Str) -> Reason {
  from = date_of(block.from())
  comes_later = block.from() > sale.first
  partway = "which can't be partway through a sale"
  after_rise = if comes_later { partway } else { waiting }
  (cause, message): (Text, Text) = match block {
    :past(today) => ("past", "the earliest that a new discount may begin is {date_of(today + 1)}")
    :launch(day) => ("launch", "the launch is on {date_of(day)}, {waiting}")
    :increase(region, _) =>
      ("price_increase", "the price in {region} rises on {from}, {after_rise}")
    :first_price(region, _) => (
      "price_increase",
      "the first price in {region}, on {from}, counts as an increase, {after_rise}",
    )
    :price_change(region, _) =>
      ("price_change", "the price in {region} changes on {from}, {partway}")
    :same_price(region, _) =>
      ("price_change", "the same price in {region} is set again on {from}, {partway}")
    :discount(span, end_before) if comes_later => (
      "discount",
      "there's a discount {span_text(span)}, so this sale must end before {date_of(end_before)}",
    )
    :discount(span, _) => ("discount", "there's a discount {span_text(span)}, {waiting}")
    :later_sale(span, _) =>
      ("later_sale", "the sale {span_text(span)} needs other discounts to end before {from}")
  }

  Reason { cause, message }
}

// This has the same two fields as the library's errors.
data RefusalView is Json { error: Text, message: Text, cause: Text? = none, game: Text? = none }

// The `game` is the one that stands in the way, as it is without the change.
pub fn refused(
  refusal: Refusal,
  policy: WaitPolicy,
  today: Day,
  game: read Item? = none,
) -> http.Response {
  view = match refusal {
    :too_late(earliest) => RefusalView {
      error: "too_late",
      message: "the earliest day that can still change is {date_of(earliest)}",
    }
    :blocked(sale, block) => {
      Reason { cause, message } = reason(block, sale.span, policy, today)
      RefusalView { error: "not_eligible", message, cause }
    }
    :too_long(limit) => RefusalView {
      error: "too_long",
      message: "a sale can last at most {limit.with_noun("day", "days")}, "
        + "unless it lies wholly within one season",
    }
    :too_short(last) => RefusalView {
      error: "too_short",
      message: "that sale runs through {date_of(last)}, and can only end sooner by being withdrawn",
    }
    :cannot_extend(longer, block) => {
      Reason { cause, message } = bar_to_extension(block, longer)
      RefusalView { error: "not_eligible", message, cause }
    }
    :invalidates(sale, block) => {
      harmed = game else panic("a sale is some game's")
      Reason { cause, message } = harm_to_sale(block, sale, harmed.calendar, policy, today)
      RefusalView {
        error: "invalidates_sale",
        message: "that would invalidate the sale {span_text(sale.span)}: {message}",
        cause,
      }
    }
    :already_launched => RefusalView {
      error: "already_launched",
      message: "the game is already out",
    }
    :launch_price(region, day) => RefusalView {
      error: "launch_price",
      message: "the game would launch before the price that's set in {region} on {date_of(day)}, "
        + "so move or cancel it first",
    }
    :sale_is_over => RefusalView { error: "sale_is_over", message: "that sale has already ended" }
    :sale_withdrawn => RefusalView {
      error: "sale_withdrawn",
      message: "that sale has been withdrawn, and ends tonight",
    }
    :sale_is_a_bundles(wanted) => RefusalView {
      error: "bundle_sale",
      message: "that sale is a bundle's, so {wanted.name} it there",
    }
    :no_such_price => RefusalView { error: "not_found", message: "no price is set for that day" }
    :no_such_sale => RefusalView { error: "not_found", message: "no such sale begins on that day" }
  }

  http.json(
    if refusal is :no_such_price | :no_such_sale { 404 } else { 409 },
    json.encode(RefusalView { ..view, game: game?.id }),
  )
}
