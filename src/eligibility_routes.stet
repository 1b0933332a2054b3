// The routes that tell a developer when a product may next be discounted.
import json { Json }
import time
import server/http { Request, SignedIn }
import server/verbs { Verbs }
import ./access
import ./days { Day, Span, date_of, day_at, final_day }
import ./eligibility { Obstacle }
import ./product { ProductId }
import ./state { database }
import ./views { Reason }

pub fn add_routes(edit router: http.Router<Text>) {
  router.read("GET /games/:id/eligibility", show_game)
  router.read("GET /bundles/:id/eligibility", show_bundle)
}

data ObstacleView is Json { game: Text, cause: Text, message: Text }

fn obstacle_view(obstacle: Obstacle) -> ObstacleView {
  Reason { cause, message } = views.reason(obstacle.block)
  ObstacleView { game: obstacle.game, cause, message }
}

data WindowView { first_day: time.Date, last_day: time.Date? }
WindowView is Json { writes_null = true }

fn window_view(window: Span) -> WindowView {
  WindowView {
    first_day: date_of(window.first),
    last_day: if window.last == final_day { none } else { date_of(window.last) },
  }
}

data EligibilityView {
  next_eligible_day: time.Date?,
  waiting_for: ObstacleView?,
  windows: List<WindowView>,
}

EligibilityView is Json { writes_null = true }

fn show_game(caller: SignedIn<Text>, request: Request, id: Str) -> EligibilityView {
  show(caller, request, :game(id))
}

fn show_bundle(caller: SignedIn<Text>, request: Request, id: Str) -> EligibilityView {
  show(caller, request, :bundle(id))
}

fn show(caller: SignedIn<Text>, request: Request, id: ProductId) -> EligibilityView {
  today = day_at(Clock.now())
  database.read(request, state => {
    product = access.product(state, access.viewer_for(caller), id)
    windows = eligibility.windows(product, state.waits, today)
    next = windows.first()?.first
    last_waiting: Day = if next is some(day) { day - 1 } else { final_day }
    waiting_for = if last_waiting > today {
      eligibility.obstacle(
        product,
        Span { first: last_waiting, last: last_waiting },
        state.waits,
        today,
      )
    } else {
      none
    }

    EligibilityView {
      next_eligible_day: next.map(day => date_of(day)),
      waiting_for: waiting_for.map(obstacle_view),
      windows: windows.map(window_view),
    }
  })
}
