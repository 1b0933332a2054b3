// The terms in which claims describe the saved data.
part of state

pub spec fn State.calendar_of(self, developer: Str, id: Str) -> Calendar? {
  @games.row(id)?.read(private_rows.read_as(developer))?.calendar
}

// Whether this is one of the developer's games, as it's stored.
pub spec fn State.holds(self, developer: Str, item: Item) -> Bool {
  @calendar_of(developer, item.id) is some(calendar) and identical(calendar, item.calendar)
}

spec fn State.bundle_of(self, developer: Str, id: Str) -> Bundle? {
  @bundles.row(id)?.read(private_rows.read_as(developer))
}

// Whether this is one of the developer's games by itself, or all the games of one of their bundles.
pub spec fn State.has_product(self, developer: Str, product: Product) -> Bool {
  every item in product.items { @holds(developer, item) } and match product.bundle {
    none => product.items.size == 1
    some(id) => @bundle_of(developer, id) is some(bundle)
      and bundle.games == product.items.map(item => item.id)
  }
}

pub spec fn State.has_sale(self, developer: Str, game_id: Str, sale: Sale) -> Bool {
  @calendar_of(developer, game_id) is some(calendar) and calendar.sales.has(sale)
}

// If the sale is a bundle's, the game is in that bundle, and all of the bundle's games have the
// sale.
pub spec fn State.is_shared(self, developer: Str, game: Text, sale: Sale) -> Bool {
  if sale.bundle is some(id) {
    @bundle_of(developer, id) is some(bundle)
      and bundle.games.has(game)
      and every other in bundle.games { @has_sale(developer, other, sale) }
  }
}

// Rule 4, for all of the saved data.
pub spec fn State.has_whole_bundles(self) -> Bool {
  every developer: Text {
    every game: Text {
      every sale: Sale {
        if @has_sale(developer, game, sale) { @is_shared(developer, game, sale) }
      }
    }
  }
}

pub proof fn a_new_store_has_whole_bundles() { claim State {}.has_whole_bundles() }

// Whether the sale has the waits of a season that it lies within, or else the store's.
pub spec fn State.waits_are_exact(self, sale: Sale) -> Bool {
  every (_, season) in @seasons.entries() {
    if season.waits is some(own) and season.span.covers(sale.span) {
      are_shortened(sale.waits, @waits, own, season.span, sale.span)
    }
  }
    and (sale.waits == @waits or any (_, season) in @seasons.entries() {
      season.waits is not none and season.span.covers(sale.span)
    })
}

// Whether the sale's waits are at least as long as those of a new one on its days.
pub spec fn State.waits_are_long_enough(self, sale: Sale) -> Bool {
  sale.waits.are_at_least(@waits) or any (_, season) in @seasons.entries() {
    season.waits is some(own)
      and season.span.covers(sale.span)
      and are_enough(sale.waits, @waits, own, season.span, sale.span)
  }
}

// Whether the sale's `good_through` stays within any season that shortens the waits for its days.
pub spec fn State.waits_end_with_their_season(self, sale: Sale) -> Bool {
  every (_, season) in @seasons.entries() {
    if season.waits is some(own) and season.span.covers(sale.span) {
      sale.good_through <= season.span.last
        or are_shortened(@waits, @waits, own, season.span, sale.span)
    }
  }
}

// Whether `now` extends `was`, on days that its waits were good for or under long enough ones.
spec fn State.lets_extend(self, was: Sale, now: Sale, today: Day) -> Bool {
  is_extension(was, now, today)
    and if now.span.last <= was.good_through {
      now.good_through == was.good_through
    } else {
      @waits_are_long_enough(now) and @waits_end_with_their_season(now)
    }
}

// Whether each sale that one game's change has booked or extended has the waits that staff have
// set.
pub spec fn State.changed_sales_have_right_waits(
  self,
  before: Calendar,
  after: Calendar,
  today: Day,
) -> Bool {
  every sale in after.sales {
    sale.span.last <= today
      or before.sales.has(sale)
      or (@waits_are_exact(sale) and @waits_end_with_their_season(sale))
      or any was in before.sales { @lets_extend(was, sale, today) }
  }
}

// Whether a sale on these days is no longer than staff allow, or is within one season.
pub spec fn State.allows_length(self, span: Span) -> Bool {
  span.last < span.first + @longest_sale or any (_, season) in @seasons.entries() {
    season.span.has(span.first) and season.span.has(span.last)
  }
}

// Rule 8, for one game's change.
pub spec fn State.changed_sales_are_short_enough(
  self,
  before: Calendar,
  after: Calendar,
  today: Day,
) -> Bool {
  every sale in after.sales {
    sale.span.last <= today or before.sales.has(sale) or @allows_length(sale.span)
  }
}

// Each season that a developer is shown is one that a sale may fill.
pub proof fn seasons_lift_the_limit(state: State, day: Int) {
  claim every entry in state.seasons_from(day) { state.length_limit().seasons.has(entry.1.span) }
}
