// The one path by which a developer's plans change.
import error
import server/http { Request, Response, SignedIn }
import server/private_rows { Private }
import ./access
import ./days { Day, day_at }
import ./product { Product, ProductId, Refused }
import ./state { database, Game, State }
import ./views

// Edits one of the caller's products, given the state and the day, or replies with why it can't.
pub fn replan(
  caller: SignedIn<Text>,
  request: Request,
  id: ProductId,
  change: pure fn(edit Product, State, Day) fails Refused | error.Error,
) -> Response {
  database.write(request, caller, (state, tx) => {
    var product = access.product(state, access.writer_for(tx), id)
    change(edit product, state, day_at(tx.now)) catch Refused(why) {
      return views.refused(why.refusal, why.game)
    }

    for item in product.items {
      state.games.put(item.id, Private(tx.user_id, Game {
        title: item.title,
        calendar: item.calendar,
      }))
    }

    http.empty(204)
  })
}
