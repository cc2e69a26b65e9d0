// The feeds that a farm buys.

// A feed is known by its place in its farm's list of feeds.
pub type Feed = Int where it >= 0

// The feeds that every invented farm buys, in that order. Their names and prices are invented too.
pub table Brand | label: Str        | cents_a_kilo: Int {
  standard      | "Aegean Standard" | 148
  rich          | "Kyma Rich"       | 172
  plant         | "Elia Plant"      | 139
}

pub fn Brand.feed(self) -> Feed { Int(self) }
