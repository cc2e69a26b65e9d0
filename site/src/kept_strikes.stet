// The struck-out samples, which the browser keeps.
import storage
import ./strikes { Strike, Strikes }

live slot = storage.slot("struck-out", Strikes {})
pub live current = @slot.value

pub fn add(strike: Strike) { @slot.change(kept => kept.add(strike)) }

pub fn put_back(strike: Strike) { @slot.change(kept => kept.put_back(strike)) }
