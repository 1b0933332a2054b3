// The claims say that a refusal's values are true. These check that each is put in the right words.
// Day 0 is 1970-01-01, and no two dates in a case are the same unless they have to be.
import ./blocks { Cause }

const sale = Span { first: 10, last: 12 }

fn worded(from: Day, until: Day, cause: Cause) -> Text {
  Reason { cause: code, message } = reason(Block { from, until, cause })
  "{code}: {message}"
}

test "each cause has its code and its sentence" {
  expect worded(0, 5, :past) == "past: the earliest that a new discount may begin is 1970-01-06"
  expect worded(0, 5, :launch(2))
    == "launch: the launch is on 1970-01-03, so no discount may begin until 1970-01-06"
  expect worded(2, 5, :increase("eu", 2))
    == "price_increase: the price in eu rises on 1970-01-03, "
      + "so no discount may begin until 1970-01-06"
  expect worded(2, 2, :price_change("eu", 2))
    == "price_change: the price in eu changes on 1970-01-03, which can't be partway through a sale"
  expect worded(2, 5, :first_price("eu", 2))
    == "price_increase: the first price in eu, on 1970-01-03, counts as an increase, "
      + "so no discount may begin until 1970-01-06"
  expect worded(2, 2, :same_price("eu", 2))
    == "price_change: the same price in eu is set again on 1970-01-03, "
      + "which can't be partway through a sale"
  expect worded(10, 20, :discount(sale))
    == "discount: there's a discount from 1970-01-11 through 1970-01-13, "
      + "so no discount may begin until 1970-01-21"
  expect worded(5, 10, :later_sale(sale))
    == "later_sale: the sale from 1970-01-11 through 1970-01-13 "
      + "needs other discounts to end before 1970-01-06"
}

fn sent(refusal: Refusal) -> Text {
  response = refused(refusal, game: "moss")
  body = json.decode<RefusalView>(response.bytes() else panic("it isn't streamed"))
  "{response.status} {body.error} {body.game else "-"} {body.cause else "-"}: {body.message}"
}

const late_launch = Block { from: 0, until: 11, cause: :launch(2) }

test "each refusal is sent with its status, code, game, cause and message" {
  why = reason(late_launch).message
  expect sent(:blocked(late_launch)) == "409 not_eligible moss launch: {why}"
  expect sent(:invalidates(sale, late_launch))
    == "409 invalidates_sale moss launch: "
      + "that would invalidate the sale from 1970-01-11 through 1970-01-13: {why}"
  expect sent(:too_late(5))
    == "409 too_late moss -: the earliest day that can still change is 1970-01-06"
  expect sent(:too_long(1))
    == "409 too_long moss -: a sale can last at most 1 day, unless it lies wholly within one season"
  expect sent(:already_launched) == "409 already_launched moss -: the game is already out"
  expect sent(:sale_is_over) == "409 sale_is_over moss -: that sale has already ended"
  expect sent(:sale_is_a_bundles)
    == "409 bundle_sale moss -: that sale is a bundle's, so withdraw it there"
  expect sent(:no_such_price) == "404 not_found moss -: no price is set for that day"
  expect sent(:no_such_sale) == "404 not_found moss -: no such sale begins on that day"
}
