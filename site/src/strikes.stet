// Which samples the reader has struck out, on every farm. The records themselves never change.
import json { Json }
import ./farm { Cage, Farm }
import ./logbook { Sample }

pub type FarmId = mine | invented(Int)
FarmId is Json

// The sample is named by its weight as well as its day. So if a strike ever outlives its file, as
// when the browser is killed, it can't fall on a different sample in the next.
pub data Strike { farm: FarmId, cage: Int, sample: Sample }
Strike is Json

pub data Strikes { all: List<Strike> = [] }
Strikes is Json

pub fn Strikes.add(edit self, strike: Strike) {
  claim every other: Strike {
    @all.has(other) == (other == strike or (old @all).has(other))
  }

  if not @all.has(strike) { @all.push(strike) }
}

pub fn Strikes.put_back(edit self, strike: Strike) {
  claim every other: Strike {
    @all.has(other) == (other != strike and (old @all).has(other))
  }

  @all.retain(other => other != strike)
}

pub fn Strikes.clear_mine(edit self) {
  // An invented farm loses none.
  claim every other: Strike {
    @all.has(other) == (other.farm is :invented(_) and (old @all).has(other))
  }

  @all.retain(other => other.farm != :mine)
}

pub fn Strikes.in_cage(self, id: FarmId, cage: Int) -> Set<Sample> {
  claim every sample: Sample {
    result.has(sample) == @all.has(Strike { farm: id, cage, sample })
  }

  var samples = Set<Sample>()
  for strike in @all {
    if strike.farm == id and strike.cage == cage { samples.add(strike.sample) }
  }

  samples
}

// The farm without its struck-out samples.
pub fn Strikes.applied_to(self, recorded: Farm, id: FarmId) -> Farm {
  // With all of its own samples put back, it's exactly as it was, whatever other farms have.
  claim if @all.all(strike => strike.farm != id) { result == recorded }

  // Nothing changes but samples.
  claim result.feeds == recorded.feeds and result.cages.size == recorded.cages.size
  claim every i, cage in recorded.cages {
    result.cages[i] == Cage { ..cage, book: cage.book.without(@in_cage(id, i)) }
  }

  cages = List.filled_by(recorded.cages.size, i => {
    cage = recorded.cages[i]
    Cage { ..cage, book: cage.book.without(@in_cage(id, i)) }
  })

  Farm { cages, feeds: recorded.feeds }
}

// A farm depends only on which of its own samples are struck out, and not on the order in which any
// were struck out or put back.
pub proof fn same_strikes_give_the_same_farm(a: Strikes, b: Strikes, recorded: Farm, id: FarmId) {
  require every strike: Strike {
    if strike.farm == id { a.all.has(strike) == b.all.has(strike) }
  }

  claim a.applied_to(recorded, id) == b.applied_to(recorded, id)
}
