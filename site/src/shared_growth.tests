// A feed is compared only from one weighing to the next, where it was the only feed given.
import test_tabs { css }
import ./june { Table, june }
import ./reading { feed_gaps, gaps, tab_of }

with test_tabs

// Three cages get 110 kg of Alfa a day in June and 150 kg of Beta in July, and end at 149 g.
fn changed_feed(sample_in_june: Str) -> Table {
  var file = Table {}
  july = List.filled_by(30, i => 31 + i)
  for cage in ["K1", "K2", "K3"] {
    file.add_cage(cage, "Alfa", "110", "1.50", days: 60)
    file = file.filled(cage, july, :feed, "Beta").filled(cage, july, :feed_kg, "150")
    file = file.filled(cage, [30], :sample_g, sample_in_june).filled(cage, [60], :sample_g, "149")
  }

  file
}

test "feeds that were changed between weighings keep their ratios, and have no gaps" {
  tab = tab_of(changed_feed(""))
  expect tab.texts(css(".feed b")) == ["1.78", "2.20"]
  expect feed_gaps(tab) == ["–", "–"]
  expect gaps(tab) == "K1 0.0% K2 0.0% K3 0.0%"
}

test "a weighing at the change gives them gaps" {
  expect feed_gaps(tab_of(changed_feed("130"))) == ["−30.3%", "+43.5%"]
}

fn unfed_on_sundays() -> Table {
  var file = june()
  for cage in ["K2", "K10", "Νότος"] {
    file = file.filled(cage, [7, 14, 21, 28], :feed, "none")
    file = file.filled(cage, [7, 14, 21, 28], :feed_kg, "0")
  }

  file
}

test "unfed days count for their stretch's feed, whatever their rows name" {
  tab = tab_of(unfed_on_sundays())
  expect feed_gaps(tab) == ["0.0%", "0.0%", "–"]
  expect gaps(tab).starts_with("Νότος +50.0%")
}
