// The feeds that the farm buys. Their names and prices are invented.

pub table Feed | label: Str        | cents_a_kilo: Int {
  standard     | "Aegean Standard" | 148
  rich         | "Kyma Rich"       | 172
  plant        | "Elia Plant"      | 139
}
