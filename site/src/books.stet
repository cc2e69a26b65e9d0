// The books of the farm that's on show, without the samples that are struck out.
import ./kept_strikes
import ./ledger
import ./on_show
import ./todays_samples

live recorded = on_show.mine?.farm else todays_samples.invented_farm
pub live shown = kept_strikes.current.applied_to(@recorded, on_show.id)

// Each cage's struck-out samples, oldest first.
pub live struck_out = List.filled_by(@recorded.cages.size, i => {
  @recorded.cages[i].book.samples_among(kept_strikes.in_cage(on_show.id, i))
})

pub live cages = @shown.cages

// A cage's number is its place in `cages`, which are in name order.
pub live numbers = List.filled_by(@cages.size, number => number)
pub live longest_name = @cages.map(cage => cage.name.char_count()).max() else 0
pub live feeds = @shown.feeds
pub live latest_day = @shown.latest_day()

// Each cage's days, in the order of `cages`.
pub live days = @cages.map(cage => ledger.days_of(cage.book))
pub live all_days = @days.flatten()
