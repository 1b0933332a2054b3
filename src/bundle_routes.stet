// The routes by which a developer groups their games into bundles.
import error
import json { Json }
import server/http { Created, Reply, Request, Response, SignedIn }
import server/private_rows { Private }
import server/verbs { Verbs }
import ./access
import ./product { Title }
import ./state { Bundle, BundledGames, database }
import ./views { PageWanted }

pub fn add_routes(edit router: http.Router<Text>) {
  router.write("POST /bundles", add_bundle)
  router.read("GET /bundles", list_bundles)
}

data NewBundle is Json { title: Title, games: BundledGames }
data BundleSummary is Json { id: Text, title: Text, games: List<Text> }

fn summary(id: Str, bundle: Bundle) -> BundleSummary {
  BundleSummary { id, title: bundle.title, games: bundle.games }
}

fn add_bundle(caller: SignedIn<Text>, request: Request, new: NewBundle) -> Response {
  error.check(Set.of(new.games).size == new.games.size, "a bundle can't have a game twice")
  bundle = Bundle { title: new.title, games: new.games.sorted() }
  database.write(request, caller, (state, tx) => {
    viewer = access.writer_for(tx)
    for game in bundle.games { _ = access.game(state, viewer, game) }

    // A copy would have no sales in its history, and so could advertise a larger saving.
    for row in state.bundles.all_with_key(it => it.developer, viewer.developer()) {
      if viewer.open(row.value()) is some(other) and other.games == bundle.games {
        fail error.conflict("those games are already a bundle", code: "duplicate_bundle")
      }
    }

    id = tx.new_id()
    state.bundles.insert(id, Private(tx.user_id, bundle))
    Created(summary(id, bundle)).respond()
  })
}

data BundleList { bundles: List<BundleSummary>, next: Text? }
BundleList is Json { writes_null = true }

fn list_bundles(caller: SignedIn<Text>, request: Request, wanted: PageWanted) -> BundleList {
  database.read(request, state => {
    viewer = access.viewer_for(caller)
    page = state.bundles
      .all_with_key(it => it.developer, viewer.developer())
      .page(wanted.from, wanted.limit, (id, stored) => summary(id, try viewer.open(stored)))
    BundleList { bundles: page.items, next: page.next }
  })
}
