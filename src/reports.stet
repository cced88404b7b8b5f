// What researchers can read about the coast.
must only panic explicitly

import ./coast { Coast }
import ./names { Name }
import ./transect { Transect }
import ./trend { Rates }

pub type Selection = all | named(List<Name>)

// A transect's rates, and how many surveys they come from.
pub data Reading { transect: Name, surveys: Int, rates: Rates? }

// The readings are in the order that the transects were named, or else in the order that they were
// defined. Returns none if a name is unknown.
pub fn readings(coast: Coast, selection: Selection) -> List<Reading>? {
  names = match selection {
    :all => coast.transects.keys()
    :named(named) => copy named
  }

  var found = List<Reading>()
  for name in names { found.push(reading(name, try coast.transects.get(name))) }
  found
}

fn reading(name: Name, transect: Transect) -> Reading {
  Reading { transect: name, surveys: transect.trend.count, rates: transect.trend.rates() }
}
