// The routes by which staff set the store's policy, and anyone reads it.
import error
import json { Json }
import time
import server/http { Anyone, Created, Reply, Request, Response, SignedIn, Staff }
import server/verbs { Verbs }
import ./days { Date, date_of, day_at }
import ./policy { Currency, LookbackDays, Region, RegionCode, SaleDays, Season, SeasonName, Waits }
import ./state { database }
import ./views
import ./wording

pub fn add_routes(edit router: http.Router<Text>) {
  router.read("GET /waiting-periods", (_: Anyone) => database.state().waits)

  // allow(mass-assignment): staff are meant to set every wait.
  router.write("PUT /waiting-periods", set_waits)
  router.read("GET /longest-sale", (_: Anyone) => LongestSale {
    days: database.state().longest_sale,
  })

  router.write("PUT /longest-sale", set_longest_sale)
  router.read("GET /regions", list_regions)
  router.write("PUT /regions/:code", set_region)
  router.read("GET /seasons", list_seasons)
  router.write("POST /seasons", add_season)
  router.write("DELETE /seasons/:id", remove_season)

  // allow(mass-assignment): staff are meant to set every wait.
  router.write("PUT /seasons/:id/waiting-periods", set_season_waits)
  router.write("DELETE /seasons/:id/waiting-periods", remove_season_waits)
}

fn set_waits(staff: Staff<Text>, request: Request, waits: Waits) -> Response {
  database.write(request, staff, (state, _) => {
    state.waits = waits
    http.json_of(200, waits)
  })
}

data LongestSale is Json { days: SaleDays }

fn set_longest_sale(staff: Staff<Text>, request: Request, longest: LongestSale) -> Response {
  database.write(request, staff, (state, _) => {
    state.longest_sale = longest.days
    http.json_of(200, longest)
  })
}

data RegionBody is Json { currency: Currency, lookback_days: LookbackDays }
data RegionView is Json { code: Text, currency: Text, lookback_days: Int }
data RegionList is Json { regions: List<RegionView> }

fn region_view(code: Str, region: Region) -> RegionView {
  RegionView { code, currency: region.currency, lookback_days: region.lookback_days }
}

fn list_regions(_: Anyone, request: Request) -> RegionList {
  database.read(request, state => {
    RegionList { regions: state.regions.all().map(row => region_view(row.key(), row.value())) }
  })
}

fn set_region(
  staff: Staff<Text>,
  request: Request,
  code: RegionCode,
  body: RegionBody,
) -> Response {
  database.write(request, staff, (state, _) => {
    if state.regions.get(code) is some(known) and known.currency != body.currency {
      fail error.conflict("a region's currency can't change", code: "currency_is_fixed")
    }

    region = Region { currency: body.currency, lookback_days: body.lookback_days }
    state.regions.put(code, region)
    http.json_of(200, region_view(code, region))
  })
}

data NewSeason is Json { name: SeasonName, first_day: Date, last_day: Date }

data SeasonView {
  id: Text,
  name: Text,
  first_day: time.Date,
  last_day: time.Date,
  waiting_periods: Waits?,
}

SeasonView is Json { writes_null = true }

data SeasonList is Json { seasons: List<SeasonView> }

fn season_view(id: Str, season: Season) -> SeasonView {
  SeasonView {
    id,
    name: season.name,
    first_day: date_of(season.span.first),
    last_day: date_of(season.span.last),
    waiting_periods: season.waits,
  }
}

fn list_seasons(_: Anyone, request: Request) -> SeasonList {
  today = day_at(Clock.now())
  database.read(request, state => {
    SeasonList { seasons: state.seasons_from(today).map(((id, season)) => season_view(id, season)) }
  })
}

fn add_season(staff: Staff<Text>, request: Request, new: NewSeason) -> Response {
  season = Season { name: new.name, span: views.span_between(new.first_day, new.last_day) }
  database.write(request, staff, (state, tx) => {
    tomorrow = day_at(tx.now) + 1
    if season.span.first < tomorrow { return wording.too_late(earliest: tomorrow) }

    // Every change to a plan is compared with each of these.
    if state.seasons_from(tomorrow).size >= 100 {
      fail error.conflict("at most 100 seasons can be still to come", code: "too_many_seasons")
    }

    id = tx.new_id()
    state.seasons.insert(id, season)
    Created(season_view(id, season)).respond()
  })
}

// Sales that were booked for the season still run.
fn remove_season(staff: Staff<Text>, request: Request, id: Str) -> Response {
  database.write(request, staff, (state, _) => {
    _ = error.found(state.seasons.get(id))
    state.seasons.remove(id)
    http.empty(204)
  })
}

fn set_season_waits(staff: Staff<Text>, request: Request, id: Str, waits: Waits) -> Response {
  database.write(request, staff, (state, _) => {
    season = error.found(state.seasons.get(id))
    if state.has_other_waits(id, season.span) {
      fail error.conflict(
        "it shares a day with another season that has its own waits",
        code: "seasons_overlap",
      )
    }

    state.seasons.put(id, Season { ..season, waits })
    http.json_of(200, waits)
  })
}

// Sales that were accepted under them keep them.
fn remove_season_waits(staff: Staff<Text>, request: Request, id: Str) -> Response {
  database.write(request, staff, (state, _) => {
    season = error.found(state.seasons.get(id))
    state.seasons.put(id, Season { ..season, waits: none })
    http.empty(204)
  })
}
