// Why the core refuses a change. reasons.stet says when each is true, and wording.stet words it.
import ./blocks { Block }
import ./days { Day }
import ./sales { Sale }

pub type SaleEdit = withdraw | extend

pub type Refusal =
  | too_late(earliest: Int)
  | blocked(sale: Sale, by: Block)  // The sale that was asked for can't run then.
  | too_long(limit: Int)
  | too_short(last: Day)  // The sale already runs through `last`.
  | cannot_extend(to: Sale, by: Block)
  | invalidates(sale: Sale, by: Block)
  | already_launched
  | launch_passes_price(region: Text, day: Day)  // An earlier launch would come before it.
  | no_such_price
  | no_such_sale
  | sale_is_over
  | sale_withdrawn
  | sale_is_a_bundles(SaleEdit)

// A new game can't have launched before `earliest`.
pub data PastLaunch { earliest: Day }
