// Adds up a cage's days from each weighing to the next, for the table on its sheet.
import ./comparison
import ./feeds { Feed }
import ./ledger { Day }
import ./stretches { days_in_first, stretches_of }
import ./tally { Tally }

pub data StretchTotal {
  last: Day,
  // Each feed that its rows name, from the first, even if none of it was given. Feeds are compared
  // by a day's `diet` instead, which has just those that were given.
  named_feeds: List<Feed>,
  deaths: Int,
  harvested: Int,
  tally: Tally,
}

// The projected days, if there are any, come last.
pub fn by_stretch(days: [Day]) -> List<StretchTotal> {
  // No feed and no growth is dropped or counted twice.
  claim result.sum(stretch => stretch.tally.feed) == days.sum(day => day.tally.feed)
  claim result.sum(stretch => stretch.tally.growth) == days.sum(day => day.tally.growth)

  all = stretches_of(days.map(day => day.entry))
  var totals = List<StretchTotal>()
  for at, stretch in all {
    invariant totals.sum(it => it.tally.feed)
      == days[..days_in_first(all, at)].sum(day => day.tally.feed)
    invariant totals.sum(it => it.tally.growth)
      == days[..days_in_first(all, at)].sum(day => day.tally.growth)

    run = days[stretch.from..stretch.to]
    totals.push(StretchTotal {
      last: run[run.size - 1],
      named_feeds: feeds_named_in(run),
      deaths: run.sum(day => day.entry.deaths),
      harvested: run.sum(day => day.entry.harvested),
      tally: comparison.total_of(run),
    })
  }

  totals
}

fn feeds_named_in(days: [Day]) -> List<Feed> {
  var feeds = List<Feed>()
  for day in days {
    if not feeds.has(day.entry.feed) { feeds.push(day.entry.feed) }
  }

  feeds
}
