import ./feeds { Brand }
import ./helpers/logbooks { day }

test "a day has the diet of its whole stretch, in which unfed days' names don't count" {
  rich = Diet.only(Brand.rich.feed())
  expect by_day([day(kilos: 0), day(feed: :rich), day(kilos: 0, weighed: 110)])
    == [rich, rich, rich]
  expect by_day([day(feed: :rich, weighed: 110), day(kilos: 0, weighed: 120), day(feed: :rich)])
    == [rich, :unfed, rich]
  expect by_day([day(), day(feed: :rich), day(weighed: 110), day(feed: :rich, weighed: 120)])
    == [Diet.several, :several, :several, rich]
  expect by_day([]).is_empty()
}
