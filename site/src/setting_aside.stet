// Decides which cages may serve in a yardstick: those that are neither too new nor wasteful.
import ./comparison { Group, Standing, compare, days_by_group, numbers_below }
import ./ledger { Day }
import ./yardstick { is_standing, pooled }

// A cage with fewer measured days than this, whatever is chosen, is too new to serve.
pub const min_measured_days = 21

// A cage that's this many thousandths over is no yardstick for the rest.
pub const set_aside_from = 100

// The numbers of the cages that aren't too new. `cages` has all of their days.
pub fn old_enough(cages: [List<Day>]) -> List<Int> {
  claim identical(result, yardstick.old_enough(cages))
  claim every number in result { 0 <= number < cages.size }

  numbers_below(cages.size)
    .filter(cage => cages[cage].count(day => not day.is_projected) >= min_measured_days)
}

// Ranks the entrants among themselves, and again without the first for as long as that's wasteful.
pub fn without_the_wasteful(groups: [Group], entrants: [Int]) -> List<Int> {
  proved require every number in entrants { 0 <= number < groups.size }
  claim identical(result, yardstick.remaining(days_by_group(groups), entrants))
  claim every number in result { 0 <= number < groups.size }

  var remaining: List<Int> = entrants
  while first_if_wasteful(groups, remaining) is some(first) { remaining.remove(first) }

  remaining
}

fn first_if_wasteful(groups: [Group], entrants: [Int]) -> Int? {
  proved require every number in entrants { 0 <= number < groups.size }
  claim result == yardstick.first_if_wasteful(days_by_group(groups), entrants)

  standings = compare(groups, entrants)
  spec days = days_by_group(groups)
  spec places = yardstick.places_of(days, entrants)
  keys = standings.map(standing => standing.sort_key())
  prove every at in 0..entrants.size { keys[at] == places[at] }
  first = try keys.find_min_by(key => key)
  prove yardstick.is_lowest(places, first)
  proof is_wasteful_as_specified(
    standings[first],
    yardstick.nth(days, entrants[first]),
    pooled(days, entrants.without(first)),
  )
  if is_wasteful(standings[first]) { first } else { none }
}

fn is_wasteful(standing: Standing) -> Bool {
  standing.is_off_the_scale() or (standing.excess() is some(excess) and excess >= set_aside_from)
}

proof fn is_wasteful_as_specified(standing: Standing, own: [Day], others: [Day]) {
  require is_standing(standing, own, others)
  claim if is_wasteful(standing) returns answer { answer == yardstick.is_wasteful(own, others) }
}
