// The farm that the page is showing, with any samples that the reader has weighed, and without
// those that are struck out.
import json { Json }
import router
import storage
import ./farm { Cage, Farm }
import ./growth
import ./invent
import ./kept_strikes
import ./ledger
import ./logbook { Sample, Weight }
import ./my_farm
import ./strikes { FarmId, Strike }

// The number is in the address, so a link shows a friend the same farm. Anything else there is
// farm 1, and so is "mine" while there are no records.
pub live farm_number = Int(u32.of(router.query("farm")?.to_int() else 1) else 1)
live invented = invent.cages(@farm_number)

// A cage that the reader has weighed. The sample's weight is invented along with the farm.
data Weighed { farm: Int, cage: Int }
Weighed is Json

live weighed = storage.slot("weighed", List<Weighed>())

// The reader's own records, if it's those that are on show.
pub live mine = if my_farm.is_asked_for and my_farm.state is :opened(opened) { opened } else { none }

// It changes whenever another farm is shown.
pub live identity = (@farm_number, @mine?.edition)

live farm_id = if @mine is none { FarmId.invented(@farm_number) } else { FarmId.mine }
live recorded = @mine?.farm else @invented_farm
pub live shown = kept_strikes.current.applied_to(@recorded, @farm_id)

// Each cage's struck-out samples, oldest first.
pub live struck_out = List.filled_by(@recorded.cages.size, i => {
  @recorded.cages[i].book.samples_among(kept_strikes.current.in_cage(@farm_id, i))
})

live invented_farm = Farm {
  cages: List.filled_by(@invented.size, i => {
    if is_weighed_today(i) { with_todays_sample(@invented[i]) } else { @invented[i] }
  }),
  feeds: invent.feed_names,
}

pub live cages = @shown.cages
pub live longest_name = @cages.map(cage => cage.name.char_count()).max() else 0
pub live feeds = @shown.feeds
pub live latest_day = @shown.latest_day()

// Each cage's days, in the order of `cages`.
pub live days = @cages.map(cage => ledger.days_of(cage.book))
pub live all_days = @days.flatten()

fn with_todays_sample(take cage: Cage) -> Cage {
  cage.weigh_today()
  cage
}

// This is so even while that sample is struck out.
pub fn is_weighed_today(cage: Int) -> Bool {
  @weighed.value.has(Weighed { farm: @farm_number, cage })
}

// What an invented cage's fish would be thought to weigh, without today's sample.
pub fn projection(cage: Int) -> Weight {
  book = @invented[cage].book.without(kept_strikes.current.in_cage(@farm_id, cage))
  growth.daily_weights(book).last() else book.stocking_weight
}

pub fn weigh(cage: Int) {
  sample = Weighed { farm: @farm_number, cage }
  @weighed.change(all => if not all.has(sample) { all.push(sample) })
}

pub fn undo_weighing(cage: Int) {
  // Otherwise the next sample would be struck out as soon as it was weighed.
  if @struck_out[cage].last() is some(latest)
      and @cages[cage].stocked_on + latest.day == farm.today {
    put_back(cage, latest)
  }

  sample = Weighed { farm: @farm_number, cage }
  @weighed.change(all => all.retain(other => other != sample))
}

pub fn strike_out(cage: Int, sample: Sample) {
  kept_strikes.add(Strike { farm: @farm_id, cage, sample })
}

pub fn put_back(cage: Int, sample: Sample) {
  kept_strikes.put_back(Strike { farm: @farm_id, cage, sample })
}
