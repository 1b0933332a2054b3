// The one path by which a developer's plans change.
import error
import json { Json }
import server/http { Request, Response, SignedIn }
import server/private_rows { Private }
import ./access
import ./days { Day, day_at }
import ./product { Item, Product, ProductId, Refused }
import ./seasons
import ./state { database, Game, State }
import ./views

data LostSeason is Json { id: Text, name: Text }

// A change that costs a season is accepted if no sale was booked for it. But the developer is told
// at once, while it can still be undone.
data Outcome is Json { locked_out_of: List<LostSeason> }

// Edits one of the caller's products, given the state and the day, or replies with why it can't.
pub fn replan(
  caller: SignedIn<Text>,
  request: Request,
  id: ProductId,
  change: pure fn(edit Product, State, Day) fails Refused | error.Error,
) -> Response {
  database.write(request, caller, (state, tx) => {
    (before, today) = (access.product(state, access.writer_for(tx), id), day_at(tx.now))
    var product = copy before
    change(edit product, state, today) catch Refused(why) {
      return views.refused(why.refusal, why.game)
    }

    to_come = state.seasons_from(today + 1)
    lost = seasons.lost(before, product, to_come, state.waits, today)
    for item in take product.items {
      Item { id: game_id, title, calendar } = take item
      state.games.put(game_id, Private(tx.user_id, Game { title, calendar }))
    }

    locked_out_of = to_come
      .filter(((season_id, _)) => lost.has(season_id))
      .map(((season_id, season)) => LostSeason { id: season_id, name: season.name })
    http.json_of(200, Outcome { locked_out_of })
  })
}
