// Who may see what. Handlers look inside rows only through these functions, and don't test the
// caller themselves. A developer may do anything with their own games and bundles.
import error
import server/http
import server/private_rows { Private, Reader }
import server/saved_state { Tx }
import ./days { Day }
import ./offers { Offer }
import ./policy { LookbackDays }
import ./product { Item, Product, ProductId }
import ./state { Game, State }

// Who is asking. The field is private, so that handlers can't read a row themselves.
pub check Viewer { reader: Reader }

pub fn viewer_for(caller: http.SignedIn<Text>) -> Viewer {
  claim result.reader.owner == caller.id

  Viewer { reader: private_rows.read_as(caller.id) }
}

// Who a change is for, which a handler can't set.
pub fn writer_for(tx: Tx) -> Viewer {
  claim result.reader.owner == tx.user_id

  Viewer { reader: private_rows.read_as(tx.user_id) }
}

pub fn Viewer.developer(self) -> Str { @reader.owner }

// Returns none if the row is someone else's.
pub fn Viewer.open<T>(self, stored: Private<T>) -> read T? {
  claim if result is not none { stored.owner == @reader.owner }

  stored.read(@reader)
}

// Someone else's game gets 404, as if it didn't exist.
pub fn game(state: State, viewer: Viewer, id: Str) -> Game {
  stored = error.found(state.games.get(id))
  error.found(viewer.open(stored))
}

pub fn product(state: State, viewer: Viewer, id: ProductId) -> Product {
  claim if succeeds { state.has_product(viewer.developer(), result) }
  claim if succeeds {
    match id {
      :game(game_id) => result.bundle is none and result.items[0].id == game_id
      :bundle(bundle_id) => result.bundle == bundle_id
    }
  }

  claim if succeeds and state.has_whole_bundles() { result.is_whole() }

  match id {
    :game(game_id) => item(state, viewer, game_id).alone()
    :bundle(bundle_id) => {
      stored = error.found(state.bundles.get(bundle_id))
      games = error.found(viewer.open(stored)).games
      Product { bundle: bundle_id, items: games.map(game_id => item(state, viewer, game_id)) }
    }
  }
}

fn item(state: State, viewer: Viewer, id: Str) -> Item {
  Game { title, calendar } = game(state, viewer, id)
  Item { id, title, calendar }
}

// Anyone may see today's offer, and nothing else of a product. One that can't be bought yet gets
// the same 404 as one that doesn't exist.
pub fn public_offer(
  state: State,
  id: ProductId,
  region: Str,
  lookback: LookbackDays,
  today: Day,
) -> Offer {
  developer = error.found(match id {
    :game(game_id) => state.games.read(game_id, row => copy row.owner)
    :bundle(bundle_id) => state.bundles.read(bundle_id, row => copy row.owner)
  })

  found = product(state, Viewer { reader: private_rows.read_as(developer) }, id)
  error.found(offers.offer(found, region, lookback, today))
}
