// The farm that the page is showing, with any samples that the reader has weighed.
import ./farm { Cage }
import ./invent
import ./ledger

pub live invented = invent.cages(1)

// The cages that have been weighed today.
var weighed = Set<Int>()

pub live cages = List.filled_by(@invented.size, i => {
  if @weighed.has(i) { with_todays_sample(@invented[i]) } else { @invented[i] }
})

// Each cage's days, in the order of `cages`.
pub live days = @cages.map(cage => ledger.days_of(cage.book))
pub live all_days = @days.flatten()

fn with_todays_sample(take cage: Cage) -> Cage {
  cage.book.weigh(cage.todays_sample)
  cage
}

pub fn weigh(cage: Int) { _ = @weighed.add(cage) }

pub fn undo_weighing(cage: Int) { _ = @weighed.swap_remove(cage) }
