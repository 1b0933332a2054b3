// Every reason that a sale can't run is a stretch of time that it mustn't touch.
import ./days { Day, Span, final_day }

pub type Cause =
  | past
  | launch(Day)
  | increase(region: Text, day: Day)
  | first_price(region: Text, day: Day)  // After the launch, it's waited for as an increase is.
  | price_change(region: Text, day: Day)  // A price can't change partway through a sale.
  | same_price(region: Text, day: Day)  // Nor can it be set again.
  | discount(Span)  // A sale, and the wait after it.
  | later_sale(Span)  // The days that an accepted sale needs to have free before it.

// The time from the start of `from` to the start of `until`. If they're the same, it's just that
// midnight, and a sale may run on either side of it.
pub data Block { from: Int, until: Int, cause: Cause } where from <= until and from <= final_day

pub fn Block.stops(self, span: Span) -> Bool { span.first < @until and @from <= span.last }

// Of the blocks that stop a sale, returns the one that lasts longest.
pub fn obstacle(blocks: [Block], span: Span) -> Block? {
  claim (result is none) == not blocks.any(block => block.stops(span))
  claim if result is some(found) {
    blocks.has(found) and found.stops(span) and every block in blocks {
      if block.stops(span) { block.until <= found.until }
    }
  }

  blocks.filter(block => block.stops(span)).max_by(block => block.until)
}
