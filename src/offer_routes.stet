// The routes that say what a product costs: today's offer for anyone, and any day's for its
// developer.
import error
import json { Json }
import time
import server/http { Anyone, Request, SignedIn }
import server/verbs { Verbs }
import ./access
import ./days { Date, Day, date_of, day_at, day_of }
import ./offers { Offer, Saving }
import ./policy { Region }
import ./product { ProductId }
import ./state { database }
import ./timeline { timeline }

pub fn add_routes(edit router: http.Router<Text>) {
  router.read("GET /store/:region/games/:id", show_game)
  router.read("GET /store/:region/bundles/:id", show_bundle)
  router.read("GET /games/:id/offers/:region", preview_game)
  router.read("GET /bundles/:id/offers/:region", preview_bundle)
  router.read("GET /games/:id/timeline/:region", show_timeline)
}

// This leaves out the regular price and the sale's own percentage, so that a shop window has
// nothing but the true saving to advertise.
data OfferView {
  day: time.Date,
  currency: Text,
  price: Int,
  lowest_recent_price: Int?,
  lookback_days: Int,
  sale_last_day: time.Date?,
  saving: Saving?,
}

OfferView is Json { writes_null = true }

fn offer_view(offer: Offer, region: Region, day: Day) -> OfferView {
  OfferView {
    day: date_of(day),
    currency: region.currency,
    price: offer.price,
    lowest_recent_price: offer.lowest_recent_price,
    lookback_days: region.lookback_days,
    sale_last_day: offer.sale.map(span => date_of(span.last)),
    saving: offer.saving,
  }
}

fn show_game(_: Anyone, request: Request, region: Str, id: Str) -> OfferView {
  show(request, :game(id), region)
}

fn show_bundle(_: Anyone, request: Request, region: Str, id: Str) -> OfferView {
  show(request, :bundle(id), region)
}

fn show(request: Request, id: ProductId, code: Str) -> OfferView {
  today = day_at(Clock.now())
  database.read(request, state => {
    region = error.found(state.regions.get(code))
    offer_view(access.public_offer(state, id, code, region.lookback_days, today), region, today)
  })
}

data DayWanted is http.Query { day: Date }

fn preview_game(
  caller: SignedIn<Text>,
  request: Request,
  id: Str,
  region: Str,
  wanted: DayWanted,
) -> OfferView {
  preview(caller, request, :game(id), region, day_of(wanted.day))
}

fn preview_bundle(
  caller: SignedIn<Text>,
  request: Request,
  id: Str,
  region: Str,
  wanted: DayWanted,
) -> OfferView {
  preview(caller, request, :bundle(id), region, day_of(wanted.day))
}

fn preview(
  caller: SignedIn<Text>,
  request: Request,
  id: ProductId,
  code: Str,
  day: Day,
) -> OfferView {
  database.read(request, state => {
    product = access.product(state, access.viewer_for(caller), id)
    region = error.found(state.regions.get(code))
    offer_view(error.found(offers.offer(product, code, region.lookback_days, day)), region, day)
  })
}

data PeriodView {
  first_day: time.Date,
  last_day: time.Date?,
  price: Int,
  is_sale: Bool,
  lowest_recent_price: Int?,
  saving: Saving?,
}

PeriodView is Json { writes_null = true }

data TimelineView is Json { currency: Text, lookback_days: Int, periods: List<PeriodView> }

fn show_timeline(caller: SignedIn<Text>, request: Request, id: Str, region: Str) -> TimelineView {
  database.read(request, state => {
    game = access.product(state, access.viewer_for(caller), :game(id))
    Region { currency, lookback_days } = error.found(state.regions.get(region))
    periods = timeline(game, region, lookback_days).map(period => PeriodView {
      first_day: date_of(period.first),
      last_day: period.last.map(date_of),
      price: period.price,
      is_sale: period.offer is not none,
      lowest_recent_price: period.offer?.lowest_recent_price,
      saving: period.offer?.saving,
    })

    TimelineView { currency, lookback_days, periods }
  })
}
