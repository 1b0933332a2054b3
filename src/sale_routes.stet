// The routes for sales, which work alike for a game and for a bundle.
import json { Json }
import server/http { Request, Response, SignedIn }
import server/verbs { Verbs }
import ./access
import ./days { Date, day_at, day_of }
import ./planning { replan }
import ./product { ProductId }
import ./sales { Percent }
import ./state { database }
import ./views { SaleView }

pub fn add_routes(edit router: http.Router<Text>) {
  router.read("GET /bundles/:id/sales", list_bundle_sales)
  router.write("POST /games/:id/sales", book_game)
  router.write("DELETE /games/:id/sales/:first_day", withdraw_game)
  router.write("PUT /games/:id/sales/:first_day", extend_game)

  // These rewrite up to 50 calendars in one change, which takes 0.4 s if all of them are full.
  router.with(http.Options { cpu: 5s }, group => {
    group.write("POST /bundles/:id/sales", book_bundle)
    group.write("DELETE /bundles/:id/sales/:first_day", withdraw_bundle)
    group.write("PUT /bundles/:id/sales/:first_day", extend_bundle)
  })
}

data SaleList is Json { sales: List<SaleView> }

fn list_bundle_sales(caller: SignedIn<Text>, request: Request, id: Str) -> SaleList {
  today = day_at(Clock.now())
  database.read(request, state => {
    bundle = access.product(state, access.viewer_for(caller), :bundle(id))
    SaleList { sales: bundle.sales().map(sale => views.sale_view(sale, today)) }
  })
}

data NewSale is Json { first_day: Date, last_day: Date, percent: Percent }

fn book_game(caller: SignedIn<Text>, request: Request, id: Str, new: NewSale) -> Response {
  book(caller, request, :game(id), new)
}

fn book_bundle(caller: SignedIn<Text>, request: Request, id: Str, new: NewSale) -> Response {
  book(caller, request, :bundle(id), new)
}

fn book(caller: SignedIn<Text>, request: Request, id: ProductId, new: NewSale) -> Response {
  span = views.span_between(new.first_day, new.last_day)
  replan(caller, request, id, (product, state, today) => {
    product.book(product.sale(span, new.percent, state.wait_policy()), state.length_limit(), today)
  })
}

fn withdraw_game(caller: SignedIn<Text>, request: Request, id: Str, first_day: Date) -> Response {
  replan(caller, request, :game(id), (game, _, today) => game.withdraw(day_of(first_day), today))
}

fn withdraw_bundle(caller: SignedIn<Text>, request: Request, id: Str, first_day: Date) -> Response {
  replan(
    caller,
    request,
    :bundle(id),
    (bundle, _, today) => bundle.withdraw(day_of(first_day), today),
  )
}

data NewEnd is Json { last_day: Date }

fn extend_game(
  caller: SignedIn<Text>,
  request: Request,
  id: Str,
  first_day: Date,
  new: NewEnd,
) -> Response {
  extend(caller, request, :game(id), first_day, new)
}

fn extend_bundle(
  caller: SignedIn<Text>,
  request: Request,
  id: Str,
  first_day: Date,
  new: NewEnd,
) -> Response {
  extend(caller, request, :bundle(id), first_day, new)
}

fn extend(
  caller: SignedIn<Text>,
  request: Request,
  id: ProductId,
  first_day: Date,
  new: NewEnd,
) -> Response {
  (first, last) = (day_of(first_day), day_of(new.last_day))
  replan(caller, request, id, (product, state, today) => {
    product.extend(first, last, state.wait_policy(), state.length_limit(), today)
  })
}
