// What loops and surveys both do with their observations.

part of gravimeter

// `difference` is this value less the one before it, and is zero in the first entry.
pub data Entry { station: Text, value: Milligals, difference: Milligals }

// Differences are taken between the reported values. If each were rounded by itself, they wouldn't
// add up.
fn entry_at(station: Str, values: [StationValue], at: Size) -> Entry {
  require at < values.size

  Entry { station, value: values[at], difference: change(values[max(at - 1, 0)], values[at]) }
}

fn change(from: StationValue, to: StationValue) -> Milligals {
  Milligals { units: to.units - from.units, places: to.places }
}
