import ./helpers/logbooks { book_of, day }

fn grams(book: Logbook) -> List<F64> { daily_weights(book).map(weight => F64(weight) / 1000.0) }

// The weights here are cubes, so that their roots can be followed by hand.
test "a warm day gets more of the growth than a cool one" {
  // The roots go from 2 to 6 over 5 + 10 + 5 degree-days.
  book = book_of(10, 8, [day(celsius: 15), day(celsius: 20), day(celsius: 15, weighed: 216)])
  expect grams(book) == [27.0, 125.0, 216.0]
}

test "each stretch runs from the weighing before it" {
  expect grams(book_of(10, 8, [day(weighed: 27), day(), day(weighed: 125)])) == [27.0, 64.0, 125.0]
}

test "a cold spell shares its growth evenly" {
  expect grams(book_of(10, 8, [day(celsius: 4), day(celsius: 10, weighed: 64)])) == [27.0, 64.0]
}

test "a projection follows the latest stretch, by warmth" {
  book = book_of(10, 1, [day(weighed: 64), day(weighed: 125), day(), day(celsius: 30)])
  expect grams(book) == [64.0, 125.0, 216.0, 512.0]
}

test "a lighter sample is believed, but not projected" {
  expect grams(book_of(10, 64, [day(), day(weighed: 8), day()])) == [27.0, 8.0, 8.0]
}

test "fish that were never weighed stay at their stocking weight" {
  expect grams(book_of(10, 8, [day(), day()])) == [8.0, 8.0]
  expect grams(book_of(10, 8, [])).is_empty()
}

test "fish don't shrink on the way to a heavier sample" (start: u8, gain: u16, seas: List<u8>) {
  entries = seas.map(sea => day(celsius: Int(sea % 32))) + [day(weighed: 1 + Int(start) + gain)]
  expect daily_weights(book_of(10, 1 + Int(start), entries)).is_sorted()
}
