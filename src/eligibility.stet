// The dates on which a product may be discounted.
import ./blocks { Block }
import ./calendar { Sale }
import ./days { Day, Span, final_day }
import ./policy { Waits }
import ./product { Product }
import ./reasons { is_true_of }

spec fn fits_in(span: Span, windows: [Span]) -> Bool {
  any window in windows { window.first <= span.first and span.last <= window.last }
}

// The stretches of days between the blocks, in order.
fn gaps(blocks: [Block]) -> List<Span> {
  claim every span: Span {
    fits_in(span, result) == not blocks.any(block => block.stops(span))
  }

  claim every at in 1..result.size { result[at - 1].last < result[at].first }

  in_order = blocks.sorted_by(block => block.from)
  var found = List<Span>(), free_from = 0
  for at, block in in_order {
    invariant every gap in found {
      every i in at..in_order.size { gap.last < in_order[i].from }
    }

    invariant every span: Span {
      (fits_in(span, found) or free_from <= span.first)
        == not in_order[..at].any(done => done.stops(span))
    }

    if free_from < block.from { found.push(Span { first: free_from, last: block.from - 1 }) }
    free_from = max(free_from, block.until)
  }

  if free_from <= final_day { found.push(Span { first: free_from, last: final_day }) }
  found
}

// A new sale that isn't too long is accepted exactly when it lies within one of these.
pub fn windows(product: Product, waits: Waits, today: Day) -> List<Span> {
  claim every sale: Sale {
    if sale.waits == waits {
      fits_in(sale.span, result)
        == every item in product.items { item.calendar.allows(sale, today) }
    }
  }

  claim every at in 1..result.size { result[at - 1].last < result[at].first }

  gaps(product.items.flat_map(item => item.calendar.blocks(waits, today)))
}

pub data Obstacle { game: Text, block: Block }

// Each game's id and blocks, kept so that many spans can be tried against them.
pub type Obstacles { games: List<(Text, List<Block>)> }

pub fn Obstacles.new(product: Product, waits: Waits, today: Day) -> Obstacles {
  Obstacles { games: product.items.map(item => (copy item.id, item.calendar.blocks(waits, today))) }
}

// Of all that stops a sale of the product on these days, returns what lasts longest.
pub fn Obstacles.longest(self, span: Span) -> Obstacle? {
  @games
    .filter_map(((game, all)) => Obstacle { game, block: try blocks.obstacle(all, span) })
    .max_by(found => found.block.until)
}

// A developer is given a reason exactly when a sale would be refused, and it's true of the game
// that it names.
pub proof fn obstacles_are_true(product: Product, sale: Sale, today: Day) {
  claim if Obstacles(product, sale.waits, today).longest(sale.span) returns found {
    (found is none) == every item in product.items { item.calendar.allows(sale, today) }
  }

  claim if Obstacles(product, sale.waits, today).longest(sale.span) returns some(found) {
    found.block.stops(sale.span) and any item in product.items {
      item.id == found.game and is_true_of(found.block, item.calendar, sale.waits, today)
    }
  }
}
