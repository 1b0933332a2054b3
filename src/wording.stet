// The code and the message of each refusal by the core, and of each reason that a sale can't run.
import json { Json }
import server/http { Response }
import ./blocks { Block }
import ./consequences { Consequence }
import ./days { Day, Span, date_of }
import ./policy { WaitPolicy }
import ./product { Product, Refused }

// Why a sale can't run: a code for programs, and a sentence for people.
pub data Reason { cause: Text, message: Text }

fn span_text(span: Span) -> Text { "from {date_of(span.first)} through {date_of(span.last)}" }

// The sentence says what's in the way, and then what follows from that.
pub fn reason(block: Block, consequence: Consequence) -> Reason {
  (cause, fact): (Text, Text) = match block {
    :past(today) => ("past", "the earliest that a new discount may begin is {date_of(today + 1)}")
    :launch(day) => ("launch", "the launch is on {date_of(day)}")
    :increase(region, day) => ("price_increase", "the price in {region} rises on {date_of(day)}")
    :first_price(region, day) =>
      ("price_increase", "the first price in {region}, on {date_of(day)}, counts as an increase")
    :price_change(region, day) =>
      ("price_change", "the price in {region} changes on {date_of(day)}")
    :same_price(region, day) =>
      ("price_change", "the same price in {region} is set again on {date_of(day)}")
    :later_sale(span, end_before) => (
      "later_sale",
      "the sale {span_text(span)} needs other discounts to end before {date_of(end_before)}",
    )
    :discount(span, _) => ("discount", "there's a discount {span_text(span)}")
  }

  message = match consequence {
    :self_explanatory => fact
    :partway => "{fact}, which can't be partway through a sale"
    :end_before(day) => "{fact}, so this sale must end before {date_of(day)}"
    :every_sale_waits(until) => "{fact}, so no discount may begin until {date_of(until)}"
    :only_a_season_helps(from, until) => "{fact}, so no discount may begin until {date_of(from)}, "
      + "and before {date_of(until)} only one wholly within a season whose waits allow it"
    :own_wait(until) => "{fact}, and this sale's own wait would last until {date_of(until)}"
    :longer_wait(until) => "{fact}, and the sale's shorter waits don't cover the extra days, "
      + "so its wait would last until {date_of(until)}"
  }

  Reason { cause, message }
}

// This has the same two fields as the library's errors.
data RefusalView is Json { error: Text, message: Text, cause: Text? = none, game: Text? = none }

fn too_late_view(earliest: Int) -> RefusalView {
  RefusalView {
    error: "too_late",
    message: "the earliest day that can still change is {date_of(earliest)}",
  }
}

fn not_eligible_view(why: Reason) -> RefusalView {
  RefusalView { error: "not_eligible", message: why.message, cause: why.cause }
}

// Refuses a new game or season that would begin before `earliest`.
pub fn too_late(earliest: Int) -> Response { http.json(409, json.encode(too_late_view(earliest))) }

// Refuses a change to the `product`, which is as it is without that change.
pub fn refused(why: Refused, product: Product, policy: WaitPolicy, today: Day) -> Response {
  view = match why.refusal {
    :too_late(earliest) => too_late_view(earliest)
    :blocked(sale, block) =>
      not_eligible_view(reason(block, consequences.for_new_sale(block, sale.span, policy, today)))
    :cannot_extend(longer, block) =>
      not_eligible_view(reason(block, consequences.for_extension(block, longer)))
    :invalidates(sale, block) => {
      harm = consequences.for_accepted_sale(block, sale, product, policy, today)
      Reason { cause, message } = reason(block, harm)
      RefusalView {
        error: "invalidates_sale",
        message: "that would invalidate the sale {span_text(sale.span)}: {message}",
        cause,
      }
    }
    :too_long(limit) => RefusalView {
      error: "too_long",
      message: "a sale can last at most {limit.with_noun("day", "days")}, "
        + "unless it lies wholly within one season",
    }
    :too_short(last) => RefusalView {
      error: "too_short",
      message: "that sale runs through {date_of(last)}, and can only end sooner by being withdrawn",
    }
    :already_launched => RefusalView {
      error: "already_launched",
      message: "the game is already out",
    }
    :launch_passes_price(region, day) => RefusalView {
      error: "launch_price",
      message: "the game would launch before the price that's set in {region} on {date_of(day)}, "
        + "so move or cancel it first",
    }
    :sale_is_over => RefusalView { error: "sale_is_over", message: "that sale has already ended" }
    :sale_withdrawn => RefusalView {
      error: "sale_withdrawn",
      message: "that sale has been withdrawn, and ends tonight",
    }
    :sale_is_a_bundles(wanted) => RefusalView {
      error: "bundle_sale",
      message: "that sale is a bundle's, so {wanted.name} it there",
    }
    :no_such_price => RefusalView { error: "not_found", message: "no price is set for that day" }
    :no_such_sale => RefusalView { error: "not_found", message: "no such sale begins on that day" }
  }

  http.json(
    if why.refusal is :no_such_price | :no_such_sale { 404 } else { 409 },
    json.encode(RefusalView { ..view, game: why.game }),
  )
}
