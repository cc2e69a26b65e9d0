// Divides a cage's days at its weighings.
import ./comparison
import ./ledger { Day }
import ./tally { Tally }

// The days that lead up to a weighing, or else the projected days after the latest one.
pub data Stretch { last: Day, deaths: Int, harvested: Int, tally: Tally }

pub fn stretches_of(days: [Day]) -> List<Stretch> {
  // No feed and no growth is dropped or counted twice.
  claim result.sum(stretch => stretch.tally.feed) == days.sum(day => day.tally.feed)
  claim result.sum(stretch => stretch.tally.growth) == days.sum(day => day.tally.growth)

  var stretches = List<Stretch>(), start = 0
  for i, last in days {
    invariant start <= i and (i < days.size or start == i)
    invariant stretches.sum(it => it.tally.feed) == days[..start].sum(day => day.tally.feed)
    invariant stretches.sum(it => it.tally.growth) == days[..start].sum(day => day.tally.growth)

    if last.entry.sample is none and i < days.size - 1 { continue }
    run = days[start..i + 1]
    stretches.push(Stretch {
      last,
      deaths: run.sum(day => day.entry.deaths),
      harvested: run.sum(day => day.entry.harvested),
      tally: comparison.total_of(run),
    })

    start = i + 1
  }

  stretches
}
