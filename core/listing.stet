// A list or a pair, less its own exclusions, whose cases can be looked up by their position.

part of plan

pub type Listing { rows: Plan, kept: List<Stretch> = [], pub readonly size: Int = 0 }

// Where some rows that aren't excluded start, among all the rows and among those that are kept.
data Stretch { row: Int, position: Int }

// Returns none if the factor's cases have to be tried one by one. Its conditions may test only its
// own settings.
pub fn Listing.of(factor: Plan) -> Listing? {
  bounds = try factor.stretch_bounds(factor)
  var listing = Listing { rows: factor.without_exclusions() }
  exclusion: Condition = if factor.shape is :except(_, own) { merged(own) } else { :any([]) }
  listing.keep(bounds, Frozen.of(exclusion))
  listing
}

// Joins the alternatives that list values for the same setting. Then a row of a list that's written
// out, which can't be narrowed by, is looked up once and not tested against each of them.
fn merged(exclusion: Condition) -> Condition {
  var parts = List<Part>(), items_by_name = Map<Text, List<Item>>()
  for part in exclusion.alternatives() {
    if part is :one_of(name, pattern) and pattern.intervals.is_empty() {
      items_by_name.get_or_insert(name, []).append(pattern.listed?.items() else [])
    } else {
      parts.push(part)
    }
  }

  for name, items in items_by_name {
    listed = Values.of(items) else panic("a listing's tests have only single values to count")
    parts.push(Frozen.of(Condition.one_of(name, Frozen.of(Pattern { listed, intervals: [] }))))
  }

  :any(parts)
}

// Adds the stretches between these bounds that aren't excluded. It halves them, and hands on just
// the tests that still matter, so that thousands aren't each made on every stretch.
fn Listing.keep(edit self, bounds: [Int], exclusion: Part) {
  require bounds.size >= 2
  decreases bounds.size

  (first, end) = (bounds[0], bounds[bounds.size - 1])
  if bounds.size == 2 {
    if exclusion.holds(@rows.row(first)) { return }
    @kept.push(Stretch { row: first, position: @size })
    @size += end - first
    return
  }

  facts = @rows.row_facts(first, end - 1)
  narrowed = if facts.is_empty() { exclusion } else { Frozen.of(exclusion.within(facts)) }

  // allow(deep-input): each call has half as many stretches.
  @keep(bounds[..=bounds.size / 2], narrowed)
  @keep(bounds[bounds.size / 2..], narrowed)
}

pub fn Listing.settings(self, position: Int) -> List<Setting> {
  require 0 <= position < @size

  stretch = @kept[@kept.partition_point(each => each.position <= position) - 1]
  @rows.row(stretch.row + (position - stretch.position))
}

// Returns the position that one of the sweep's cases takes.
pub fn Listing.position(self, case: [Setting]) -> Int {
  row = @rows.row_of(case)
  stretch = @kept[@kept.partition_point(each => each.row <= row) - 1]
  stretch.position + (row - stretch.row)
}

fn Plan.row(self, index: Int) -> List<Setting> {
  var settings = List<Setting>()
  @add_row(index, edit settings)
  settings
}
