// The parts of replies that several routes share. Stored types have no JSON of their own, so a
// field that's added to one isn't sent by accident.
import json { Json }
import server/http
import ./blocks { Block }
import ./calendar { Refusal }
import ./days { Span, date_of }

pub type PageSize = Int where 1 <= it <= 200
pub data PageWanted is http.Query { from: Text = "", limit: PageSize = 50 }

// Why a sale can't run: a code for programs, and a sentence for people.
pub data Reason is Json { cause: Text, message: Text }

fn span_text(span: Span) -> Text { "from {date_of(span.first)} through {date_of(span.last)}" }

pub fn reason(block: Block) -> Reason {
  (from, until) = (date_of(block.from), date_of(block.until))
  waiting = "so no discount may begin until {until}"
  (cause, message): (Text, Text) = match block.cause {
    :past => ("past", "the earliest that a new discount may begin is {until}")
    :launch(day) => ("launch", "the launch is on {date_of(day)}, {waiting}")
    :increase(region, _) => ("price_increase", "the price in {region} rises on {from}, {waiting}")
    :price_change(region, _) => (
      "price_change",
      "the price in {region} changes on {from}, which can't be partway through a sale",
    )
    :discount(span) => ("discount", "there's a discount {span_text(span)}, {waiting}")
    :later_sale(span) =>
      ("later_sale", "the sale {span_text(span)} needs other discounts to end before {from}")
  }

  Reason { cause, message }
}

// This has the same two fields as the library's errors.
data RefusalView is Json { error: Text, message: Text, cause: Text? = none }

pub fn refused(refusal: Refusal) -> http.Response {
  view = match refusal {
    :too_late(earliest) => RefusalView {
      error: "too_late",
      message: "the earliest day that can still change is {date_of(earliest)}",
    }
    :blocked(block) => {
      Reason { cause, message } = reason(block)
      RefusalView { error: "not_eligible", message, cause }
    }
    :invalidates(sale, block) => {
      Reason { cause, message } = reason(block)
      RefusalView {
        error: "invalidates_sale",
        message: "that would invalidate the sale {span_text(sale)}: {message}",
        cause,
      }
    }
    :already_launched => RefusalView {
      error: "already_launched",
      message: "the game is already out",
    }
    :sale_is_over => RefusalView { error: "sale_is_over", message: "that sale has already ended" }
    :no_such_price => RefusalView { error: "not_found", message: "no price is set for that day" }
    :no_such_sale => RefusalView { error: "not_found", message: "no such sale begins on that day" }
  }

  http.json(if refusal is :no_such_price | :no_such_sale { 404 } else { 409 }, json.encode(view))
}
