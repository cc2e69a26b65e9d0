// Fish from 450 g up share the map's top band, but are matched only with fish of about their size.
import test_tabs { css }
import ./helpers/csv_files { Table, days_from }
import ./helpers/pages { feed_gaps, gaps, tab_with }

with test_tabs

// Each cage has its daily feed, and its weight when it's stocked. It puts on 60 g in June.
fn farm_of(cages: [(Str, Int)]) -> Table {
  var file = Table {}
  for i, (kilos, grams) in cages {
    name = "K{i + 1}"
    file.add_cage(name, "Alfa", kilos, "1.50")
    file = file.filled(name, [1], :stocked_g, "{grams}")
    file = file.filled(name, [30], :sample_g, "{grams + 60}")
  }

  file
}

test "a cage of 900 g fish isn't held to fish of 460 g" {
  tab = tab_with(farm_of([("446", 460), ("446", 460), ("631", 900)]).text())
  expect gaps(tab) == "K1 0.0% K2 0.0% K3 –"
  expect tab.texts(css(".league .finding"))[2] == "Too little to compare"
}

test "it's held to other fish of 900 g, with or without the top band chosen" {
  tab = tab_with(farm_of([("446", 460), ("446", 460), ("631", 900), ("757.2", 900)]).text())
  tab.type("Smallest fish", each("0", "450"))
  expect gaps(tab) == "K4 +20.0% K1 0.0% K2 0.0% K3 −16.6%"
  expect tab.texts(css(".league .finding")) == ["Poor growth", "In line", "In line", "Thrifty"]

  // The map has one square for all four: 68,406 kg of feed over 24,000 kg grown.
  expect tab.count(css(".square")) == 80 and tab.texts(css(".square text")) == ["2.85"]
  expect tab.texts(css("[data-place='76'] text")) == ["2.85"]
}

test "the bands end at 600 g and at every 100 g to 1,500 g, and an edge is in the one above" {
  (smaller, larger, is_matched) =
    each((460, 540, true), (460, 600, false), (1500, 3000, true), (1400, 1500, false))
  expect gaps(tab_with(farm_of([("446", smaller), ("631", larger)]).text()))
    == if is_matched { "K2 +41.4% K1 −29.3%" } else { "K1 – K2 –" }
}

test "feeds that were given to fish of 460 g and of 900 g share the map's figure, but have no gaps" {
  file = farm_of([("446", 460), ("631", 900)])
  tab = tab_with(file.filled("K2", days_from(1, 30), :feed, "Beta").text())
  expect tab.texts(css(".square text")) == ["2.69"]
  expect tab.texts(css(".feed b")) == ["2.23", "3.16"] and feed_gaps(tab) == ["–", "–"]
}
