// The farm that the page is showing, with any samples that the reader has weighed.
import router
import ./farm { Cage }
import ./invent
import ./ledger

// The number is in the address, so a link shows a friend the same farm. Anything else there is
// farm 1.
pub live farm_number = Int(u32.of(router.query("farm")?.to_int() else 1) else 1)
pub live invented = invent.cages(@farm_number)

// The cages that have been weighed today, each with its farm's number.
var weighed = Set<(Int, Int)>()

pub live cages = List.filled_by(@invented.size, i => {
  if @weighed.has((@farm_number, i)) { with_todays_sample(@invented[i]) } else { @invented[i] }
})

// Each cage's days, in the order of `cages`.
pub live days = @cages.map(cage => ledger.days_of(cage.book))
pub live all_days = @days.flatten()

fn with_todays_sample(take cage: Cage) -> Cage {
  cage.book.weigh(cage.todays_sample)
  cage
}

pub fn weigh(cage: Int) { _ = @weighed.add((@farm_number, cage)) }

pub fn undo_weighing(cage: Int) { _ = @weighed.swap_remove((@farm_number, cage)) }
