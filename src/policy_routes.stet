// The routes by which staff set the store's policy, and anyone reads it.
import error
import json { Json }
import server/http { Anyone, Request, Response, SignedIn, Staff }
import server/verbs { Verbs }
import ./policy { Currency, LookbackDays, Region, RegionCode, Waits }
import ./state { database }

pub fn add_routes(edit router: http.Router<Text>) {
  router.read("GET /waiting-periods", (_: Anyone) => database.state().waits)

  // allow(mass-assignment): staff are meant to set every wait.
  router.write("PUT /waiting-periods", set_waits)
  router.read("GET /regions", list_regions)
  router.write("PUT /regions/:code", set_region)
}

fn set_waits(staff: Staff<Text>, request: Request, waits: Waits) -> Response {
  database.write(request, staff, (state, _) => {
    state.waits = waits
    http.json_of(200, waits)
  })
}

data RegionBody is Json { currency: Currency, lookback_days: LookbackDays }
data RegionView is Json { code: Text, currency: Text, lookback_days: Int }
data RegionList is Json { regions: List<RegionView> }

fn region_view(code: Str, region: Region) -> RegionView {
  RegionView { code, currency: region.currency, lookback_days: region.lookback_days }
}

fn list_regions(_: Anyone, request: Request) -> RegionList {
  database.read(request, state => {
    RegionList { regions: state.regions.all().map(row => region_view(row.key(), row.value())) }
  })
}

fn set_region(
  staff: Staff<Text>,
  request: Request,
  code: RegionCode,
  body: RegionBody,
) -> Response {
  database.write(request, staff, (state, _) => {
    if state.regions.get(code) is some(known) and known.currency != body.currency {
      fail error.conflict("a region's currency can't change", code: "currency_is_fixed")
    }

    region = Region { currency: body.currency, lookback_days: body.lookback_days }
    state.regions.put(code, region)
    http.json_of(200, region_view(code, region))
  })
}
