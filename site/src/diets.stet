// What a cage was fed from one weighing to the next. Samples show only how much the fish grew over
// a whole stretch, and not which of its feeds grew them.
import ./feeds { Feed }
import ./logbook { Entry }
import ./stretches { days_in_first, is_stretch, stretches_of }

// The feeds that were given. A feed that a row only names, with 0 kg, is no part of a diet.
pub type Diet = unfed | only(Feed) | several

pub spec fn is_diet(diet: Diet, stretch: [Entry]) -> Bool {
  match diet {
    :unfed => every entry in stretch { entry.feed_given == 0 }
    :only(feed) => (any entry in stretch { entry.feed_given > 0 })
      and every entry in stretch { entry.feed_given == 0 or entry.feed == feed }
    :several => any a in stretch {
      any b in stretch { a.feed_given > 0 and b.feed_given > 0 and a.feed != b.feed }
    }
  }
}

// The diet of each day's stretch. Any days after the last weighing are taken together too.
pub fn by_day(entries: [Entry]) -> List<Diet> {
  claim result.size == entries.size
  claim every from in 0..entries.size {
    every to in from + 1..=entries.size {
      if is_stretch(entries, from, to) {
        every i in from..to { is_diet(result[i], entries[from..to]) }
      }
    }
  }

  all = stretches_of(entries)
  var diets = List<Diet>()
  for at, stretch in all {
    invariant diets.size == days_in_first(all, at)

    days = entries[stretch.from..stretch.to]
    diets.grow_by(days.size, diet_of(days))
  }

  diets
}

fn diet_of(stretch: [Entry]) -> Diet {
  claim is_diet(result, stretch)

  first = stretch.first_where(entry => entry.feed_given > 0) else return :unfed
  is_alone = stretch.all(entry => entry.feed_given == 0 or entry.feed == first.feed)
  if is_alone { :only(first.feed) } else { :several }
}
