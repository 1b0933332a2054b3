// The claims say that a refusal's values are true. These check that each is put in the right words.
// Day 0 is 1970-01-01, and no two dates in a case are the same unless they have to be.
import ./calendar { Calendar }
import ./policy { SeasonWaits, Waits }
import ./refusals { Refusal }
import ./sales { Sale }
import ./samples

const sale = Span { first: 10, last: 12 }

const store = Waits { after_launch: 3, after_increase: 3, after_discount: 7 }

fn told_to_new(block: Block, span: Span, policy: WaitPolicy, today: Day) -> Reason {
  reason(block, consequences.for_new_sale(block, span, policy, today))
}

fn worded(block: Block) -> Text {
  Reason { cause, message } = told_to_new(block, sale, WaitPolicy { store }, today: 0)
  "{cause}: {message}"
}

test "each cause has its code and its sentence" {
  expect worded(:past(today: 4)) == "past: the earliest that a new discount may begin is 1970-01-06"
  expect worded(:launch(2))
    == "launch: the launch is on 1970-01-03, so no discount may begin until 1970-01-06"
  expect worded(:increase("eu", 2))
    == "price_increase: the price in eu rises on 1970-01-03, "
      + "so no discount may begin until 1970-01-06"
  expect worded(:price_change("eu", 2))
    == "price_change: the price in eu changes on 1970-01-03, which can't be partway through a sale"
  expect worded(:first_price("eu", 2))
    == "price_increase: the first price in eu, on 1970-01-03, counts as an increase, "
      + "so no discount may begin until 1970-01-06"
  expect worded(:same_price("eu", 2))
    == "price_change: the same price in eu is set again on 1970-01-03, "
      + "which can't be partway through a sale"
  expect worded(:discount(sale, end_before: 4))
    == "discount: there's a discount from 1970-01-11 through 1970-01-13, "
      + "so no discount may begin until 1970-01-21"
  expect worded(:later_sale(sale, end_before: 5))
    == "later_sale: the sale from 1970-01-11 through 1970-01-13 "
      + "needs other discounts to end before 1970-01-06"
}

test "a sale isn't told to wait for what comes after its first day" {
  expect worded(:increase("eu", 11))
    == "price_increase: the price in eu rises on 1970-01-12, which can't be partway through a sale"
  expect worded(:first_price("eu", 11))
    == "price_increase: the first price in eu, on 1970-01-12, counts as an increase, "
      + "which can't be partway through a sale"
  expect worded(:discount(Span { first: 11, last: 13 }, end_before: 4))
    == "discount: there's a discount from 1970-01-12 through 1970-01-14, "
      + "so this sale must end before 1970-01-05"
}

fn launched_on(day: Day) -> Product { samples.alone(Calendar(day, Map(), today: 0)) }

fn sent(refusal: Refusal) -> Text {
  why = Refused { game: "moss", refusal }
  response = refused(why, launched_on(0), WaitPolicy { store }, today: 0)
  body = json.decode<RefusalView>(response.bytes() else panic("it isn't streamed"))
  "{response.status} {body.error} {body.game else "-"} {body.cause else "-"}: {body.message}"
}

const late_launch = Block.launch(8)
const booked = Sale { span: sale, percent: 25, waits: store }

test "each refusal is sent with its status, code, game, cause and message" {
  why = told_to_new(late_launch, sale, WaitPolicy { store }, today: 0).message
  expect sent(:blocked(booked, late_launch)) == "409 not_eligible moss launch: {why}"
  expect sent(:invalidates(booked, late_launch))
    == "409 invalidates_sale moss launch: "
      + "that would invalidate the sale from 1970-01-11 through 1970-01-13: {why}"
  expect sent(:too_late(5))
    == "409 too_late moss -: the earliest day that can still change is 1970-01-06"
  expect sent(:too_long(1))
    == "409 too_long moss -: a sale can last at most 1 day, unless it lies wholly within one season"
  expect sent(:already_launched) == "409 already_launched moss -: the game is already out"
  expect sent(:launch_passes_price("eu", 5))
    == "409 launch_price moss -: the game would launch before the price that's set in eu on "
      + "1970-01-06, so move or cancel it first"
  expect sent(:sale_is_over) == "409 sale_is_over moss -: that sale has already ended"
  expect sent(:sale_withdrawn)
    == "409 sale_withdrawn moss -: that sale has been withdrawn, and ends tonight"
  expect sent(:sale_is_a_bundles(:withdraw))
    == "409 bundle_sale moss -: that sale is a bundle's, so withdraw it there"
  expect sent(:sale_is_a_bundles(:extend))
    == "409 bundle_sale moss -: that sale is a bundle's, so extend it there"
  expect sent(:too_short(5))
    == "409 too_short moss -: "
      + "that sale runs through 1970-01-06, and can only end sooner by being withdrawn"
  expect sent(:no_such_price) == "404 not_found moss -: no price is set for that day"
  expect sent(:no_such_sale) == "404 not_found moss -: no such sale begins on that day"
}

test "an increase stops an extension by being partway through it, or by a longer wait" {
  (day, ending) = each(
    (11, "1970-01-12, which can't be partway through a sale"),
    (
      10,
      "1970-01-11, and the sale's shorter waits don't cover the extra days, "
        + "so its wait would last until 1970-01-14",
    ),
  )
  rise = Block.increase("eu", day)
  expect sent(:cannot_extend(booked, rise))
    == "409 not_eligible moss price_increase: the price in eu rises on {ending}"
}

const asked = Span { first: 18, last: 19 }

// There's no wait from day 15 through 17.
const lenient = WaitPolicy {
  store,
  seasons: [SeasonWaits { span: Span { first: 15, last: 17 }, waits: samples.no_waits }],
}

test "a reason gives the first day that a season allows, while that's still to come" {
  rest = ", and before 1970-01-21 only one wholly within a season whose waits allow it"
  (today, ending) = each((0, "1970-01-16{rest}"), (16, "1970-01-18{rest}"), (17, "1970-01-21"))
  block = Block.discount(sale, end_before: 4)
  expect told_to_new(block, asked, lenient, today).message
    == "there's a discount from 1970-01-11 through 1970-01-13, "
      + "so no discount may begin until {ending}"
}

test "a reason gives the store's wait after something that a season doesn't forgive" {
  block = Block.discount(Span { first: 15, last: 15 }, 8)
  expect told_to_new(block, asked, lenient, today: 0).message
    .ends_with("may begin until 1970-01-24")
}

test "an accepted sale's wait is only said to be every discount's if a new sale is told the same" {
  own = "and this sale's own wait would last until"
  (policy, ending) = each(
    (WaitPolicy { store }, "so no discount may begin until"),
    (lenient, own),
    (WaitPolicy { store: samples.no_waits }, own),
    (WaitPolicy { store: Waits { ..store, after_increase: 4 } }, own),
    (WaitPolicy { store: Waits { ..store, after_launch: 9 } }, own),
  )
  block = Block.increase("eu", 14)
  harmed = Sale { ..booked, span: Span { first: 16, last: 19 } }
  harm = consequences.for_accepted_sale(block, harmed, launched_on(13), policy, today: 0)
  expect reason(block, harm).message == "the price in eu rises on 1970-01-15, {ending} 1970-01-18"
}
