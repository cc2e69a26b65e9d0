// The struck-out samples, which the browser keeps.
import storage
import ./logbook { Sample }
import ./strikes { FarmId, Strike, Strikes }

live slot = storage.slot("struck-out", Strikes {})
pub live current = @slot.value

pub fn in_cage(farm: FarmId, cage: Int) -> Set<Sample> { @current.in_cage(farm, cage) }

pub fn add(farm: FarmId, cage: Int, sample: Sample) {
  @slot.change(kept => kept.add(Strike { farm, cage, sample }))
}

pub fn put_back(farm: FarmId, cage: Int, sample: Sample) {
  @slot.change(kept => kept.put_back(Strike { farm, cage, sample }))
}

// With none to clear it saves nothing, or a full browser would say that a change had been lost.
pub fn clear_mine() {
  if @current.all.any(strike => strike.farm == :mine) { @slot.change(kept => kept.clear_mine()) }
}
