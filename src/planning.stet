// The one path by which a developer's plans change.
part proofs/planning

import error
import json { Json }
import server/http { Request, Response, SignedIn }
import server/private_rows { Private }
import ./access
import ./days { Day, day_at }
import ./history { keeps_history, keeps_sales }
import ./product { Item, Product, ProductId, Refused, keeps_commitments, leaves_other_sales }
import ./sales { Sale }
import ./seasons
import ./state { database, Game, State }
import ./wording

data LostSeason is Json { id: Text, name: Text }

// A change that costs a season is accepted if no sale was booked for it. But the developer is told
// at once, while it can still be undone.
data Outcome is Json { locked_out_of: List<LostSeason> }

// Its claims are proved for each route's `change`, and the proof of `State.rules` rests on them.
fn edited(
  before: Product,
  state: State,
  today: Day,
  change: pure fn(edit Product, State, Day) fails Refused | error.Error,
) -> Product {
  claim if succeeds {
    has_same_games(before, result) and leaves_other_sales(before, result)
  }

  claim if succeeds and before.is_whole() { result.is_whole() }
  claim if succeeds { keeps_commitments(before, result, today) }
  claim if succeeds { has_right_waits(before, result, state, today) }
  claim if succeeds { is_within_limit(before, result, state, today) }

  var product = copy before
  change(edit product, state, today)
  product
}

fn save(edit state: State, developer: Str, take items: List<Item>) {
  claim is_saved(old state, state, developer, old items)
  claim identical(state.bundles, old state.bundles)

  for at, item in take items {
    invariant is_saved(old state, state, developer, (old items)[..at])

    Item { id, title, calendar } = take item
    state.games.put(id, Private(developer, Game { title, calendar }))
  }
}

// Edits one of the caller's products, given the state and the day, or replies with why it can't.
pub fn replan(
  caller: SignedIn<Text>,
  request: Request,
  id: ProductId,
  change: pure fn(edit Product, State, Day) fails Refused | error.Error,
) -> Response {
  database.write(request, caller, (state, tx) => {
    (before, today) = (access.product(state, access.writer_for(tx), id), day_at(tx.now))
    policy = state.wait_policy()
    product = edited(before, state, today, change) catch Refused(why) {
      return wording.refused(why, before, policy, today)
    }

    to_come = state.seasons_from(today + 1)
    lost = seasons.lost(before, product, to_come, policy, today)
    spec unsaved = state
    spec planned = product
    save(edit state, tx.user_id, product.items)
    proof if unsaved.has_whole_bundles() {
      saving_keeps_bundles_whole(unsaved, state, tx.user_id, before, planned)
    }

    proof saving_keeps_commitments(unsaved, state, tx.user_id, before, planned, today)

    locked_out_of = to_come
      .filter(((season_id, _)) => lost.has(season_id))
      .map(((season_id, season)) => LostSeason { id: season_id, name: season.name })
    http.json_of(200, Outcome { locked_out_of })
  })
}
