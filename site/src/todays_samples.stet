// The invented farm, with any samples that the reader has weighed today. The browser keeps those.
import json { Json }
import storage
import ./farm { Cage, Farm }
import ./growth
import ./invent
import ./kept_strikes
import ./logbook { Weight }
import ./on_show

// A cage that the reader has weighed. The sample's weight is invented along with the farm.
data Weighed { farm: Int, cage: Int }
Weighed is Json

live weighed = storage.slot("weighed", List<Weighed>())
live invented = invent.cages(on_show.number)

pub live invented_farm = Farm {
  cages: List.filled_by(@invented.size, i => {
    if is_weighed(i) { with_todays_sample(@invented[i]) } else { @invented[i] }
  }),
  feeds: invent.feed_names,
}

fn with_todays_sample(take cage: Cage) -> Cage {
  cage.weigh_today()
  cage
}

// This is so even while that sample is struck out.
pub fn is_weighed(cage: Int) -> Bool { @weighed.value.has(Weighed { farm: on_show.number, cage }) }

// What a cage's fish would be thought to weigh, without today's sample.
pub fn projection(cage: Int) -> Weight {
  book = @invented[cage].book.without(kept_strikes.in_cage(on_show.id, cage))
  growth.daily_weights(book).last() else book.stocking_weight
}

pub fn weigh(cage: Int) {
  sample = Weighed { farm: on_show.number, cage }
  @weighed.change(all => if not all.has(sample) { all.push(sample) })
}

pub fn undo(cage: Int) {
  // Otherwise the next sample would be struck out as soon as it was weighed.
  recorded = @invented_farm.cages[cage]
  struck_out = recorded.book.samples_among(kept_strikes.in_cage(on_show.id, cage))
  if struck_out.last() is some(latest) and recorded.stocked_on + latest.day == farm.today {
    kept_strikes.put_back(on_show.id, cage, latest)
  }

  sample = Weighed { farm: on_show.number, cage }
  @weighed.change(all => all.retain(other => other != sample))
}
