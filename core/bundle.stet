// Neighboring factors that have no bearing on the rest of a sweep. Their combinations are numbered
// by arithmetic, so they count as one list, however many they are.

import ./count { Count }
import ./plan { Listing, Plan }
import ./range { Range }
import ./setting { Setting }
import ./value { Number }
import ./values { Values }

// Each listing has a width, which is how many combinations those after it have. A bundle that has
// more than an Int can count is cut short, which loses only cases that can't have a number.
pub type Bundle {
  listings: List<Listing>,
  widths: List<Count>,
  pub readonly size: Count,
  pub readonly is_cut_short: Bool,
}

pub fn Bundle.new(take listings: List<Listing>) -> Bundle {
  require listings.all(listing => listing.size > 0)

  var widths = List<Count>(), size: Count = 1, is_cut_short = false
  for listing in reverse listings {
    widths.push(size)
    product = size.checked_mul(listing.size)
    is_cut_short = is_cut_short or product is none
    size = product else Int.max_value()
  }

  Bundle { listings, widths: widths.reversed(), size, is_cut_short }
}

// Adds the settings of one combination.
pub fn Bundle.add_settings(self, index: Int, edit settings: List<Setting>) {
  for at, listing in @listings {
    settings.append(listing.settings(index / @widths[at] % listing.size))
  }
}

// Returns the combination that one of the sweep's cases takes, or none if that's been cut off.
pub fn Bundle.index(self, case: [Setting]) -> Int? {
  var index = 0
  for listing in @listings {
    index = try (try index.checked_mul(listing.size)).checked_add(listing.position(case))
  }

  if index < @size { index } else { none }
}

// Returns one list that's as long as the bundle.
pub fn Bundle.stand_in(self, name: Str) -> Plan {
  proved require not name.has('=')

  one = Number.of_int(1)
  range = Range.new(one, Number.of_int(@size), one) catch _ { panic("any count makes a range") }
  Plan.axis(name, Values.of([:range(range)]) else panic("any range makes a list"))
}
