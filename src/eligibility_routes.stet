// The routes that tell a developer when a product may next be discounted, and how late each
// planned change may be.
import json { Json }
import time
import server/http { Request, SignedIn }
import server/verbs { Verbs }
import ./access
import ./advice { percents_for_saving }
import ./consequences
import ./days { Day, Span, date_of, day_at, final_day }
import ./deadlines { enter_by }
import ./eligibility { Obstacle, Obstacles }
import ./planned_changes { PlannedChange, planned_changes }
import ./policy { WaitPolicy }
import ./product { ProductId }
import ./sales { Percent }
import ./seasons { Prospect, prospects }
import ./state { database }
import ./wording { Reason }

pub fn add_routes(edit router: http.Router<Text>) {
  router.read("GET /games/:id/eligibility", show_game)
  router.read("GET /bundles/:id/eligibility", show_bundle)
  router.read("GET /games/:id/planned-changes", list_planned_changes)
}

data ObstacleView is Json { game: Text, cause: Text, message: Text }

fn obstacle_view(obstacle: Obstacle, sale: Span, policy: WaitPolicy, today: Day) -> ObstacleView {
  consequence = consequences.for_new_sale(obstacle.block, sale, policy, today)
  Reason { cause, message } = wording.reason(obstacle.block, consequence)
  ObstacleView { game: obstacle.game, cause, message }
}

data WindowView { first_day: time.Date, last_day: time.Date? }
WindowView is Json { writes_null = true }

fn window_view(window: Span) -> WindowView {
  WindowView {
    first_day: date_of(window.first),
    last_day: if window.last == final_day { none } else { date_of(window.last) },
  }
}

data DeadlinesView is Json {
  launch: time.Date,
  price_increase: time.Date,
  other_price_change: time.Date,
  discount_end: time.Date,
}

data EnterByView { price_increase: time.Date?, other_price_change: time.Date? }
EnterByView is Json { writes_null = true }

data ProspectView is Json {
  id: Text,
  name: Text,
  first_day: time.Date,
  last_day: time.Date,
  status: Text,
  locked_out_by: ObstacleView?,
  last_day_for: DeadlinesView,
  enter_by: EnterByView,
  percent_for_saving: Map<Text, Percent?>,
}

fn prospect_view(
  prospect: Prospect,
  take percent_for_saving: Map<Text, Percent?>,
  policy: WaitPolicy,
  today: Day,
) -> ProspectView {
  Prospect { id, season, standing, span, deadlines, .. } = prospect
  ProspectView {
    id,
    name: season.name,
    first_day: date_of(season.span.first),
    last_day: date_of(season.span.last),
    status: match standing {
      :booked => "booked"
      :eligible => "eligible"
      :locked_out(_) => "locked_out"
    },
    locked_out_by: if standing is :locked_out(obstacle) {
      obstacle_view(obstacle, span, policy, today)
    } else {
      none
    },
    last_day_for: DeadlinesView {
      launch: date_of(deadlines.launch),
      price_increase: date_of(deadlines.price_increase),
      other_price_change: date_of(deadlines.other_price_change),
      discount_end: date_of(deadlines.discount_end),
    },
    enter_by: EnterByView {
      price_increase: enter_by(deadlines.price_increase, today).map(date_of),
      other_price_change: enter_by(deadlines.other_price_change, today).map(date_of),
    },
    percent_for_saving,
  }
}

data EligibilityView {
  next_eligible_day: time.Date?,
  waiting_for: ObstacleView?,
  windows: List<WindowView>,
  longest_sale: Int,
  seasons: List<ProspectView>,
}

EligibilityView is Json { writes_null = true }

fn show_game(caller: SignedIn<Text>, request: Request, id: Str) -> EligibilityView {
  show(caller, request, :game(id))
}

fn show_bundle(caller: SignedIn<Text>, request: Request, id: Str) -> EligibilityView {
  show(caller, request, :bundle(id))
}

fn show(caller: SignedIn<Text>, request: Request, id: ProductId) -> EligibilityView {
  today = day_at(Clock.now())
  database.read(request, state => {
    product = access.product(state, access.viewer_for(caller), id)
    policy = state.wait_policy()
    windows = eligibility.windows(product, policy, today)
    next = windows.first()?.first
    last_waiting: Day = if next is some(day) { day - 1 } else { final_day }
    waiting_for = if last_waiting > today {
      eve = Span { first: last_waiting, last: last_waiting }
      obstacle = Obstacles(product, policy, today).longest(eve)
      obstacle.map(found => obstacle_view(found, eve, policy, today))
    } else {
      none
    }

    outlook = prospects(product, state.seasons_from(today + 1), policy, today)
    percents = percents_for_saving(product, outlook, code => {
      state.regions.get(code)?.lookback_days else panic("a region is never removed")
    })

    var season_views = List<ProspectView>()
    for at, by_region in take percents {
      season_views.push(prospect_view(outlook[at], by_region, policy, today))
    }

    EligibilityView {
      next_eligible_day: next.map(day => date_of(day)),
      waiting_for,
      windows: windows.map(window_view),
      longest_sale: state.longest_sale,
      seasons: season_views,
    }
  })
}

data NextSeasonView is Json { id: Text, name: Text, last_day: time.Date, is_too_late: Bool }

data ChangeView {
  kind: Text,
  region: Text?,
  day: time.Date,
  last_day: time.Date?,
  limited_by: Text?,
  next_season: NextSeasonView?,
}

ChangeView is Json { writes_null = true }

fn change_view(change: PlannedChange) -> ChangeView {
  ChangeView {
    kind: change.kind.name,
    region: change.region,
    day: date_of(change.day),
    last_day: change.last_day.map(last => date_of(last.day)),
    limited_by: change.last_day?.limit.name,
    next_season: change.next_season.map(season => NextSeasonView {
      id: season.id,
      name: season.name,
      last_day: date_of(season.day),
      is_too_late: change.day > season.day,
    }),
  }
}

data ChangeList is Json { changes: List<ChangeView> }

fn list_planned_changes(caller: SignedIn<Text>, request: Request, id: Str) -> ChangeList {
  today = day_at(Clock.now())
  database.read(request, state => {
    game = access.product(state, access.viewer_for(caller), :game(id))
    outlook = prospects(game, state.seasons_from(today + 1), state.wait_policy(), today)
    ChangeList { changes: planned_changes(game.items[0].calendar, outlook, today).map(change_view) }
  })
}
