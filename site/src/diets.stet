// What a cage was fed from one weighing to the next. Samples show only how much the fish grew over
// a whole stretch, and not which of its feeds grew them.
import ./feeds { Feed }
import ./logbook { Entry }

pub type Diet = unfed | only(Feed) | several

// Says that these are the days from a weighing, or from the stocking, up to the next weighing.
pub spec fn is_stretch(entries: [Entry], from: Int, to: Int) -> Bool {
  0 <= from < to <= entries.size
    and (from == 0 or entries[from - 1].sample is not none)
    and entries[to - 1].sample is not none
    and every between in from..to - 1 { entries[between].sample is none }
}

// Only feed that was given counts, so it doesn't matter what an unfed day's row names.
pub spec fn is_diet(diet: Diet, stretch: [Entry]) -> Bool {
  match diet {
    :unfed => every entry in stretch { entry.feed_given == 0 }
    :only(feed) => (any entry in stretch { entry.feed_given > 0 })
      and every entry in stretch { entry.feed_given == 0 or entry.feed == feed }
    :several => any a in stretch {
      any b in stretch { a.feed_given > 0 and b.feed_given > 0 and a.feed != b.feed }
    }
  }
}

// The diet of each day's stretch. Any days after the last weighing are taken together too.
pub fn by_day(entries: [Entry]) -> List<Diet> {
  claim result.size == entries.size
  claim every from in 0..entries.size {
    every to in from + 1..=entries.size {
      if is_stretch(entries, from, to) {
        every i in from..to { is_diet(result[i], entries[from..to]) }
      }
    }
  }

  var diets = List<Diet>()
  for i, entry in entries {
    invariant diets.size <= i and (i < entries.size or diets.size == i)
    invariant diets.size == 0
      or diets.size == entries.size
      or entries[diets.size - 1].sample is not none
    invariant every j in diets.size..i { entries[j].sample is none }

    if entry.sample is none and i < entries.size - 1 { continue }
    stretch = entries[diets.size..i + 1]
    diets.grow_by(stretch.size, diet_of(stretch))
  }

  diets
}

fn diet_of(stretch: [Entry]) -> Diet {
  claim is_diet(result, stretch)

  first = stretch.first_where(entry => entry.feed_given > 0) else return :unfed
  is_alone = stretch.all(entry => entry.feed_given == 0 or entry.feed == first.feed)
  if is_alone { :only(first.feed) } else { :several }
}
