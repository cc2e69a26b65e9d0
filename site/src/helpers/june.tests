// The June file, from which most tests of the reader's own records start. It has three cages that
// grow alike in June 2026: K2 and K10 on 200 kg of feed a day, and Νότος on 300 kg.
import ./csv_files { Table, days_from }

// Where a refusal gives a line, K2 has 2 to 31, K10 has 32 to 61, and Νότος has 62 to 91.
pub fn june(k2_days: Int = 30) -> Table {
  var file = Table {}
  file.add_cage("K2", "Alfa", "200", "1.50", days: k2_days)
  file.add_cage("K10", "Beta", "200", "2.00")
  file.add_cage("Νότος", "Alfa", "300", "1.50")
  file.filled("Νότος", days_from(16, 30), :eur_per_kg, "1.70")
}

// The June file, but Νότος also has a sample of 210 g on 10 June.
pub fn mistyped() -> Table { june().filled("Νότος", [10], :sample_g, "210") }

// The cages' gaps with that sample, and without it.
pub const upset = "K2 +272.1% K10 +272.1% Νότος –"
pub const mended = "Νότος +50.0% K2 0.0% K10 0.0%"
