// Cuts a cage's days into stretches, each of which runs from one weighing to the next.
import ./logbook { Entry }

// The days whose places are `from` or more, and below `to`.
pub data Stretch { from: Int, to: Int }

// Says that these are the days from a weighing, or from the stocking, up to the next weighing.
pub spec fn is_stretch(entries: [Entry], from: Int, to: Int) -> Bool {
  0 <= from < to <= entries.size
    and (from == 0 or entries[from - 1].sample is not none)
    and entries[to - 1].sample is not none
    and every between in from..to - 1 { entries[between].sample is none }
}

// The stretches, in order. Any days after the last weighing make one more.
pub fn stretches_of(entries: [Entry]) -> List<Stretch> {
  // Every day is in just one of them.
  claim days_in_first(result, result.size) == entries.size
  claim every i, stretch in result { stretch.from == days_in_first(result, i) }

  // Each ends at the first weighing in it, or else where the days do.
  claim every stretch in result {
    0 <= stretch.from < stretch.to <= entries.size
      and (stretch.to == entries.size or entries[stretch.to - 1].sample is not none)
      and every between in stretch.from..stretch.to - 1 { entries[between].sample is none }
  }

  var stretches = List<Stretch>(), from = 0
  for i, entry in entries {
    invariant from == days_in_first(stretches, stretches.size)
    invariant 0 <= from <= i and (i < entries.size or from == i)
    invariant every between in from..i { entries[between].sample is none }

    if entry.sample is none and i < entries.size - 1 { continue }
    stretches.push(Stretch { from, to: i + 1 })
    from = i + 1
  }

  stretches
}

// How many days the first `count` stretches cover.
pub spec fn days_in_first(stretches: [Stretch], count: Int) -> Int {
  if 0 < count <= stretches.size { stretches[count - 1].to } else { 0 }
}
