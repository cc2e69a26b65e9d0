// Divides a cage's days at its weighings.
import ./comparison
import ./feeds { Feed }
import ./ledger { Day }
import ./tally { Tally }

// The days that lead up to a weighing, or else the projected days after the latest one. `feeds`
// has each feed that they were on, from the first.
pub data Stretch { last: Day, feeds: List<Feed>, deaths: Int, harvested: Int, tally: Tally }

pub fn stretches_of(days: [Day]) -> List<Stretch> {
  // No feed and no growth is dropped or counted twice.
  claim result.sum(stretch => stretch.tally.feed) == days.sum(day => day.tally.feed)
  claim result.sum(stretch => stretch.tally.growth) == days.sum(day => day.tally.growth)

  var stretches = List<Stretch>(), start = 0
  for i, last in days {
    invariant start <= i and (i < days.size or start == i)
    invariant stretches.sum(it => it.tally.feed) == days[..start].sum(day => day.tally.feed)
    invariant stretches.sum(it => it.tally.growth) == days[..start].sum(day => day.tally.growth)

    if last.entry.sample is none and i < days.size - 1 { continue }
    run = days[start..i + 1]
    stretches.push(Stretch {
      last,
      feeds: feeds_in(run),
      deaths: run.sum(day => day.entry.deaths),
      harvested: run.sum(day => day.entry.harvested),
      tally: comparison.total_of(run),
    })

    start = i + 1
  }

  stretches
}

fn feeds_in(days: [Day]) -> List<Feed> {
  var feeds = List<Feed>()
  for day in days {
    if not feeds.has(day.entry.feed) { feeds.push(day.entry.feed) }
  }

  feeds
}
