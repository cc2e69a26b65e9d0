// Files that are as large, and as crowded, as the limits allow.
import ./csv_files { Table, plain_farm }

// The largest file, and about the hardest to rank. Its fish pass through every band of size,
// and each cage is given 12% more feed than the one before, so nearly all of them are set aside.
pub fn largest_farm() -> Table {
  var file = plain_farm(24, 6, 1100)
  for i, edit line in file.lines {
    (cage, day) = (i / 1100, i % 1100)
    if day == 0 { line[4] = "10" }
    line[2] = "F{(day / 35 + cage) % 6 + 1}"
    line[5] = "{12 + (day + cage) % 16}.5"
    line[6] = (100.0 * 1.12.powi(cage) + F64(day % 7)).to_fixed(3)
    line[8] = "{(day + cage) % 9}"
    line[10] = if day % 30 == 29 { "{10 + day * 3 / 2}" } else { "" }
  }

  file
}

// 24 cages and 6 feeds with the longest names. All the fish grow alike, and all but one are blamed.
pub fn crowded_farm() -> Table {
  var file = Table {}
  for i in 0..24 {
    name = "{if i % 2 == 0 { "Νότιος κλωβός αρ. " } else { "NORTHERNMOST_CAGE_" }}{i + 10}"
    kilos = (200.0 * 1.12.powi(i)).to_fixed(0)
    file.add_cage(name, "ΕΛΛΗΝΙΚΗ_ΙΧΘΥΟΤΡΟΦΗ{i % 6}", kilos, "1.50", days: 100)
  }

  file
}
