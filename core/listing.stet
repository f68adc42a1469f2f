// A list or a pair, less its own exclusions, whose cases can be looked up by their position.

part of plan

pub type Listing { rows: Plan, kept: List<Stretch> = [], pub readonly size: Int = 0 }

// Where some rows that aren't excluded start, among all the rows and among those that are kept.
data Stretch { row: Int, position: Int }

// Returns none if the factor's cases have to be tried one by one. Its conditions may test only its
// own settings.
pub fn Listing.of(factor: Plan) -> Listing? {
  rows = factor.without_exclusions()
  bounds = try rows.stretch_bounds(tester: factor)

  // Each value of a written-out list is a stretch, which is tested against the whole exclusion.
  exclusion: Condition = if factor.shape is :except(_, own) {
    own.with_lists_joined()
  } else {
    :any([])
  }

  var listing = Listing { rows }
  listing.keep(bounds, Frozen.of(exclusion))
  listing
}

// Adds the stretches between these bounds that aren't excluded. It halves them, and hands on just
// the tests that still matter, so that thousands aren't each made on every stretch.
fn Listing.keep(edit self, bounds: [Int], exclusion: Part) {
  require bounds.size >= 2
  decreases bounds.size

  (first, end) = (bounds[0], bounds[bounds.size - 1])
  if bounds.size == 2 {
    if exclusion.holds(@rows.row(first)) { return }
    @kept.push(Stretch { row: first, position: @size })
    @size += end - first
    return
  }

  facts = @rows.row_facts(first, end - 1)
  narrowed = if facts.is_empty() { exclusion } else { Frozen.of(exclusion.within(facts)) }

  // allow(deep-input): each call has half as many stretches.
  @keep(bounds[..=bounds.size / 2], narrowed)
  @keep(bounds[bounds.size / 2..], narrowed)
}

pub fn Listing.settings(self, position: Int) -> List<Setting> {
  require 0 <= position < @size

  stretch = @kept[@kept.partition_point(each => each.position <= position) - 1]
  @rows.row(stretch.row + (position - stretch.position))
}

// Returns the position that one of the sweep's cases takes.
pub fn Listing.position(self, case: [Setting]) -> Int {
  row = @rows.row_of(case)
  stretch = @kept[@kept.partition_point(each => each.row <= row) - 1]
  stretch.position + (row - stretch.row)
}
