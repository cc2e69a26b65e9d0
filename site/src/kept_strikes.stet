// The struck-out samples, which the browser keeps.
import storage
import ./strikes { Strike, Strikes }

live slot = storage.slot("struck-out", Strikes {})
pub live current = @slot.value

pub fn add(strike: Strike) { @slot.change(kept => kept.add(strike)) }

pub fn put_back(strike: Strike) { @slot.change(kept => kept.put_back(strike)) }

// With none to clear it saves nothing, or a full browser would say that a change had been lost.
pub fn clear_mine() {
  if @current.all.any(strike => strike.farm == :mine) { @slot.change(kept => kept.clear_mine()) }
}
