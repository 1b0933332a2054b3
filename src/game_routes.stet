// The routes by which a developer plans their games.
import error
import json { Json }
import time
import server/http { Created, Reply, Request, Response, SignedIn }
import server/private_rows { Private }
import server/verbs { Verbs }
import ./access
import ./calendar { Calendar }
import ./days { Date, date_of, day_at, day_of }
import ./planning { replan }
import ./prices { Amount, PriceChange }
import ./product { Title }
import ./state { database, Game }
import ./views { PageWanted, SaleView }
import ./wording

pub fn add_routes(edit router: http.Router<Text>) {
  router.write("POST /games", add_game)
  router.read("GET /games", list_games)
  router.read("GET /games/:id", show_game)
  router.write("PUT /games/:id/launch", move_launch)
  router.write("PUT /games/:id/prices/:region/:day", set_price)
  router.write("DELETE /games/:id/prices/:region/:day", cancel_price)
}

data NewGame is Json { title: Title, launch_day: Date, prices: Map<Text, Amount> }
data GameSummary is Json { id: Text, title: Text, launch_day: time.Date }

fn summary(id: Str, game: Game) -> GameSummary {
  GameSummary { id, title: game.title, launch_day: date_of(game.calendar.launch) }
}

fn add_game(caller: SignedIn<Text>, request: Request, new: NewGame) -> Response {
  error.check(not new.prices.is_empty(), "a game needs a price in at least one region")
  database.write(request, caller, (state, tx) => {
    error.check(
      new.prices.all((region, _) => state.regions.has(region)),
      "no such region",
      code: "unknown_region",
    )
    calendar = Calendar(day_of(new.launch_day), new.prices, day_at(tx.now)) catch past {
      return wording.too_late(past.earliest)
    }

    (id, game) = (tx.new_id(), Game { title: new.title, calendar })
    state.games.insert(id, Private(tx.user_id, game))
    Created(summary(id, game)).respond()
  })
}

data GameList { games: List<GameSummary>, next: Text? }
GameList is Json { writes_null = true }

fn list_games(caller: SignedIn<Text>, request: Request, wanted: PageWanted) -> GameList {
  database.read(request, state => {
    viewer = access.viewer_for(caller)
    page = state.games
      .all_with_key(it => it.developer, viewer.developer())
      .page(wanted.from, wanted.limit, (id, stored) => summary(id, try viewer.open(stored)))
    GameList { games: page.items, next: page.next }
  })
}

data PriceView is Json { day: time.Date, amount: Int }

data GameView is Json {
  id: Text,
  title: Text,
  launch_day: time.Date,
  prices: Map<Text, List<PriceView>>,
  sales: List<SaleView>,
}

fn show_game(caller: SignedIn<Text>, request: Request, id: Str) -> GameView {
  today = day_at(Clock.now())
  database.read(request, state => {
    Game { title, calendar } = access.game(state, access.viewer_for(caller), id)
    var prices = Map<Text, List<PriceView>>()
    for region, list in calendar.prices {
      prices[region] =
        list.changes.map(change => PriceView { day: date_of(change.day), amount: change.amount })
    }

    sales = calendar.sales.map(sale => views.sale_view(sale, today))
    GameView { id, title, launch_day: date_of(calendar.launch), prices, sales }
  })
}

data NewLaunch is Json { day: Date }

fn move_launch(caller: SignedIn<Text>, request: Request, id: Str, new: NewLaunch) -> Response {
  replan(caller, request, :game(id), (game, _, today) => {
    game.change_each(calendar => calendar.move_launch(day_of(new.day), today))
  })
}

data NewPrice is Json { amount: Amount }

fn set_price(
  caller: SignedIn<Text>,
  request: Request,
  id: Str,
  region: Str,
  day: Date,
  new: NewPrice,
) -> Response {
  change = PriceChange { day: day_of(day), amount: new.amount }
  replan(caller, request, :game(id), (game, state, today) => {
    _ = error.found(state.regions.get(region))
    game.change_each(calendar => calendar.set_price(region, change, today))
  })
}

fn cancel_price(
  caller: SignedIn<Text>,
  request: Request,
  id: Str,
  region: Str,
  day: Date,
) -> Response {
  replan(caller, request, :game(id), (game, _, today) => {
    game.change_each(calendar => calendar.cancel_price(region, day_of(day), today))
  })
}
