// What the claims about loops and surveys share.

part of gravimeter

// Whether the first entry's difference is zero, and each other's is its value less the one before.
spec fn differences_follow(entries: [Entry], places: Places) -> Bool {
  entries.size > 0
    and (every entry in entries { entry.difference.places == places })
    and entries[0].difference.units == 0
    and every i in 1..entries.size {
      entries[i].difference.units == entries[i].value.units - entries[i - 1].value.units
    }
}
