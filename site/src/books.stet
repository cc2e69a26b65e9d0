// The farm that the page is showing.
import ./invent
import ./ledger

pub live cages = invent.cages(1)

// Each cage's days, in the order of `cages`.
pub live days = @cages.map(cage => ledger.days_of(cage.book))
pub live all_days = @days.flatten()
