// Compares groups of days, such as cages or feeds, like for like.
//
// Big fish and cold water need more feed for each kilogram, so a plain ratio blames whichever cage
// has had more of those. Here each group's new growth is instead priced, bracket by bracket, at the
// feed that the other groups needed for the same growth at that size and temperature.
import ./conditions { bracket_count, bracket_of, square_count, square_of }
import ./ledger { Day }
import ./tally { Tally }
import ./yardstick {
  cost_in, days_in, feed_in, growth_in, is_standing, lost_feed_in, new_growth_in, place_on_map,
  pooled,
}

// The others need this many days in a bracket before they're a yardstick for it.
pub const min_peer_days = 7

// A group needs this many matched days, which are those with a yardstick, before it's judged.
pub const min_matched_days = 21

// Samples are only good to a percent or two, so a gap of under 5% isn't called a difference.
pub const tolerance = 50

// A record of fewer matched days than this rests on few samples, and needs a gap of 10%.
pub const long_record_days = 180
pub const short_record_tolerance = 100

// A yardstick that hardly grew can price a large cage's growth beyond any Int.
type ManyGrams = i128 where it >= 0

pub data Standing {
  // All of the group's days.
  tally: Tally = Tally {},
  // Those of them for which the others are a yardstick. Only these are judged.
  matched: Tally = Tally {},
  // The grams of feed that the others would have used for the matched days' new growth.
  expected_feed: ManyGrams = 0,
  // The part of that which would have gone to fish that later died.
  expected_lost_feed: i128 = 0,
}

pub fn Standing.extra_feed(self) -> i128 {
  claim result == @extra_from_growth() + @extra_from_deaths()

  @matched.feed - @expected_feed
}

// How much more the survivors ate than other survivors did, to grow as much.
pub fn Standing.extra_from_growth(self) -> i128 {
  (@matched.feed - @matched.lost_feed) - (@expected_feed - @expected_lost_feed)
}

// How much more feed than usual went to fish that later died.
pub fn Standing.extra_from_deaths(self) -> i128 { @matched.lost_feed - @expected_lost_feed }

pub fn Standing.is_judged(self) -> Bool { @matched.days >= min_matched_days }

// It was fed and earned none of it, as when every fish died. No percentage is that large.
pub fn Standing.is_off_the_scale(self) -> Bool {
  claim result == (@matched.days >= 21 and @expected_feed == 0 and @matched.feed > 0)

  @is_judged() and @expected_feed == 0 and @matched.feed > 0
}

// The extra feed in thousandths of the expected feed. It's none if there's too little to go on, or
// if it's off the scale.
pub fn Standing.excess(self) -> Int? {
  claim (result is none) == (@matched.days < 21 or (@expected_feed == 0 and @matched.feed > 0))
  claim if result is some(gap) {
    is_share(gap, @matched.feed - @expected_feed, @expected_feed)
  }

  if not @is_judged() or @is_off_the_scale() { return none }
  @in_thousandths(@extra_feed())
}

// Says that `part` is this many thousandths of `whole`, rounded toward 0.
spec fn is_share(thousandths: Int, part: Int, whole: Int) -> Bool {
  if whole == 0 { return thousandths == 0 }
  size = if part < 0 { -thousandths } else { thousandths }
  size * whole <= max(part, -part) * 1000 < (size + 1) * whole
}

// A group that neither ate nor earned any feed has no gap.
fn Standing.in_thousandths(self, feed: i128) -> Int {
  if @expected_feed == 0 { 0 } else { Int(feed * 1000 / @expected_feed) }
}

// The excess, as the part that's down to growth and the part that's down to deaths.
pub fn Standing.excess_by_cause(self) -> (Int, Int)? {
  claim if result is some((growth, deaths)) {
    @excess() == growth + deaths
      and is_share(deaths, @matched.lost_feed - @expected_lost_feed, @expected_feed)
  } else {
    @excess() is none
  }

  excess = try @excess()
  deaths = @in_thousandths(@extra_from_deaths())
  (excess - deaths, deaths)
}

// The matched days' feed for each kilogram of their new growth, which is what the gap goes by.
pub fn Standing.matched_ratio(self) -> Int? {
  claim if @matched.new_growth > 0 {
    result is some(ratio)
      and ratio * @matched.new_growth
        <= @matched.feed * 1_000_000
        < (ratio + 1) * @matched.new_growth
  } else {
    if @matched.feed > 0 { result == tally.infinite } else { result is none }
  }

  Tally { ..@matched, growth: @matched.new_growth }.ratio()
}

// The expected feed for each kilogram of that same growth.
pub fn Standing.expected_ratio(self) -> i128? {
  claim (result is none) == (@matched.new_growth <= 0)
  claim if result is some(ratio) {
    ratio * @matched.new_growth <= @expected_feed * 1_000_000 < (ratio + 1) * @matched.new_growth
  }

  if @matched.new_growth <= 0 { return none }
  @expected_feed * 1_000_000 / @matched.new_growth
}

// Some of the matched days' weight was lost or regained, so the comparison leaves it out.
pub fn Standing.has_lost_or_regained(self) -> Bool { @matched.new_growth != @matched.growth }

// What the extra feed cost, at the mean price of what this group was given on the matched days.
pub fn Standing.extra_cents(self) -> i128 {
  if @matched.feed == 0 { return 0 }
  cost = @extra_feed().mul_div(@matched.cost, @matched.feed, :down)
    else panic("no feed costs more than €20 a kilogram")
  cost / 1000
}

pub type Verdict = unjudged | thrifty | in_line | poor_growth | deaths

pub fn Verdict.is_blamed(self) -> Bool { self is :poor_growth | :deaths }

pub fn Standing.verdict(self) -> Verdict {
  // Nobody is blamed who used no more feed than the others would have, or for a cause that cost
  // nothing.
  claim if result is :poor_growth { @matched.feed > @expected_feed and @extra_from_growth() > 0 }
  claim if result is :deaths { @matched.feed > @expected_feed and @extra_from_deaths() > 0 }

  // Whoever has 21 matched days is judged, and is blamed or praised just when the gap is 10% or
  // more. From 180 days, 5% is enough.
  spec percent = if @matched.days < 180 { 10 } else { 5 }
  spec is_over =
    @matched.feed > @expected_feed and 100 * @matched.feed >= (100 + percent) * @expected_feed
  spec is_under = @expected_feed > 0 and 100 * @matched.feed <= (100 - percent) * @expected_feed
  claim (result is :unjudged) == (@matched.days < 21)
  claim (result is :thrifty) == (@matched.days >= 21 and is_under)
  claim (result is :poor_growth | :deaths) == (@matched.days >= 21 and is_over)

  // Deaths are named just when they account for more than half of the extra feed.
  claim if result is :poor_growth | :deaths {
    (result is :deaths)
      == (2 * (@matched.lost_feed - @expected_lost_feed) > @matched.feed - @expected_feed)
  }

  if not @is_judged() { return :unjudged }
  if @excess() is some(excess) {
    needed = if @matched.days < long_record_days { short_record_tolerance } else { tolerance }
    if excess <= -needed { return :thrifty }
    if excess < needed { return :in_line }
  }

  if @extra_from_deaths() > @extra_from_growth() { :deaths } else { :poor_growth }
}

// A ranking goes by this, lowest first: those at +∞ by their feed, the rest by their gaps, and last
// those that can't be judged.
pub fn Standing.sort_key(self) -> (Int, Int) {
  if @is_off_the_scale() { return (0, -@tally.feed) }
  if @excess() is some(excess) { (1, -excess) } else { (2, 0) }
}

// It's in line only because its record is short.
pub fn Standing.is_unsure(self) -> Bool {
  claim if result { 21 <= @matched.days < 180 }

  @verdict() is :in_line and @excess() is some(excess) and excess.abs() >= tolerance
}

fn scaled(amount: Int, times: Int, over: Int) -> i128 { i128(amount) * times / over }

pub fn total_of(days: [Day]) -> Tally {
  claim tally.is_total(result, days.map(day => day.tally))

  tally.total(days.map(day => day.tally))
}

// The days' totals in each of `count` places, where `place_of` says which one a day goes in.
fn totals_by(days: [Day], count: Size, place_of: fn(Day) -> Int) -> List<Tally> {
  claim result.size == count
  claim every place, total in result { is_total_where(total, days, day => place_of(day) == place) }
  claim every total in result { total.days > 0 or total == Tally {} }

  var totals = List.filled(count, Tally {})
  for day in days {
    edit total = totals[place_of(day)]
    total = total.plus(day.tally)
  }

  totals
}

spec fn is_total_where(total: Tally, days: [Day], counts: fn(Day) -> Bool) -> Bool {
  total.days == days.sum(day => if counts(day) { 1 } else { 0 })
    and total.feed == days.sum(day => if counts(day) { day.tally.feed } else { 0 })
    and total.lost_feed == days.sum(day => if counts(day) { day.tally.lost_feed } else { 0 })
    and total.cost == days.sum(day => if counts(day) { day.tally.cost } else { 0 })
    and total.growth == days.sum(day => if counts(day) { day.tally.growth } else { 0 })
    and total.new_growth == days.sum(day => if counts(day) { day.tally.new_growth } else { 0 })
}

// The days' totals in each square of the map, by the square's place.
pub fn by_square(days: [Day]) -> List<Tally> {
  claim result.size == square_count
  claim every place, square in result {
    is_total_where(square, days, day => place_on_map(day) == place)
  }

  totals_by(days, square_count, day => square_of(day).place())
}

fn by_bracket(days: [Day]) -> List<Tally> {
  claim is_by_bracket(result, days)
  claim every bracket in result { bracket.days > 0 or bracket == Tally {} }

  totals_by(days, bracket_count, bracket_of)
}

spec fn is_by_bracket(brackets: [Tally], days: [Day]) -> Bool {
  brackets.size == bracket_count and every place, bracket in brackets {
    is_bracket_total(bracket, days, place)
      and bracket.cost == cost_in(days, place)
      and bracket.growth == growth_in(days, place)
  }
}

// The days of a cage or a feed, added up once so that they can be compared over and over.
pub type Group { pub readonly days: List<Day>, total: Tally, brackets: List<Tally> }
  // No caller can get a projected day into a comparison, on either side of it.
  claim every day in @days { not day.is_projected }
  claim tally.is_total(@total, @days.map(day => day.tally)) and is_by_bracket(@brackets, @days)
  // Most brackets have no days. Skipping those keeps the brush smooth, and loses nothing.
  claim every bracket in @brackets { bracket.days > 0 or bracket == Tally {} }

pub fn Group.new(take days: List<Day>) -> Group {
  proved require every day in days { not day.is_projected }
  claim identical(result.days, days)

  Group { total: total_of(days), brackets: by_bracket(days), days }
}

pub spec fn days_by_group(groups: [Group]) -> [List<Day>] { groups.map(group => group.days) }

pub fn groups_of(lists: [List<Day>]) -> List<Group> {
  proved require every days in lists {
    every day in days { not day.is_projected }
  }

  claim identical(days_by_group(result), lists)

  lists.map(days => Group(days))
}

// A group is known by its number, which is its place in a list of them.
pub fn numbers_below(count: Size) -> List<Int> { List.filled_by(count, number => number) }

// The totals by bracket of the groups with these numbers.
fn pool(groups: [Group], numbers: [Int]) -> List<Tally> {
  proved require every number in numbers { 0 <= number < groups.size }
  claim is_pool(result, pooled(days_by_group(groups), numbers))

  List.filled_by(bracket_count, place => pool_in_bracket(groups, numbers, place))
}

fn pool_in_bracket(groups: [Group], numbers: [Int], place: Int) -> Tally {
  proved require 0 <= place < bracket_count
  proved require every number in numbers { 0 <= number < groups.size }
  claim is_bracket_total(result, pooled(days_by_group(groups), numbers), place)

  var whole = Tally {}
  for at, number in numbers {
    invariant is_bracket_total(whole, pooled(days_by_group(groups), numbers[..at]), place)

    bracket = groups[number].brackets[place]
    if bracket.days > 0 { whole = whole.plus(bracket) }
  }

  whole
}

fn is_yardstick(bracket: Tally) -> Bool { bracket.days >= min_peer_days and bracket.new_growth > 0 }

// A group's standing within one bracket. With no yardstick, nothing there is matched.
fn standing_in_bracket(own: Tally, others: Tally) -> Standing {
  proved require own.feed >= 0 and own.new_growth >= 0 and others.feed >= 0

  // Whoever feeds at the others' own ratio has no extra feed, whatever that ratio is.
  claim if own.feed * others.new_growth == others.feed * own.new_growth {
    result.expected_feed == result.matched.feed
  }

  if not is_yardstick(others) { return Standing { tally: own } }

  Standing {
    tally: own,
    matched: own,
    expected_feed: scaled(own.new_growth, others.feed, others.new_growth),
    expected_lost_feed: scaled(own.new_growth, others.lost_feed, others.new_growth),
  }
}

// How a group stands against the days in `others`, whose totals by bracket are `peers`.
fn standing_of(group: Group, peers: [Tally], others: ProofOnly<[Day]>) -> Standing {
  proved require is_pool(peers, others)
  claim tally.is_total(result.tally, group.days.map(day => day.tally))
  claim is_standing(result, group.days, others)

  spec days = group.days
  var standing = Standing { tally: group.total }
  for place, own in group.brackets {
    invariant standing.expected_feed
      == range_list(0, place).sum(bracket => yardstick.expected_feed_in(days, others, bracket))
    invariant standing.expected_lost_feed
      == range_list(0, place).sum(bracket => yardstick.expected_lost_feed_in(days, others, bracket))
    invariant yardstick.is_matched_total(standing.matched, days, others, range_list(0, place))

    if own.days == 0 { continue }

    part = standing_in_bracket(own, peers[place])
    prove part.expected_feed == yardstick.expected_feed_in(days, others, place)
    prove part.expected_lost_feed == yardstick.expected_lost_feed_in(days, others, place)
    prove identical(part.matched, if yardstick.is_matched(others, place) { own } else { Tally {} })
    standing.expected_feed += part.expected_feed
    standing.expected_lost_feed += part.expected_lost_feed
    standing.matched = standing.matched.plus(part.matched)
  }

  standing
}

// How each of the groups with these numbers stands against the rest of them.
pub fn compare(groups: [Group], numbers: [Int]) -> List<Standing> {
  proved require every number in numbers { 0 <= number < groups.size }
  claim result.size == numbers.size
  claim every at, standing in result {
    tally.is_total(standing.tally, groups[numbers[at]].days.map(day => day.tally))
  }

  // Each is priced bracket by bracket, at what the others used there, and is never among them.
  spec days = days_by_group(groups)
  claim every at, standing in result {
    is_standing(standing, days[numbers[at]], pooled(days, numbers.without(at)))
  }

  everyone = pool(groups, numbers)
  var standings = List<Standing>()
  for at, number in numbers {
    group = groups[number]
    peers = List.filled_by(bracket_count, place => {
      own = group.brackets[place]
      if own.days > 0 { everyone[place].minus(own) } else { everyone[place] }
    })

    // The subtraction leaves just the other groups' days in each bracket.
    spec others = pooled(days, numbers.without(at))
    prove every place in 0..bracket_count { is_bracket_total(peers[place], others, place) } by {
      others_are_the_rest(days, numbers, at, place)
    }

    standings.push(standing_of(group, peers, proof_only(others)))
  }

  standings
}

// How one group stands against the `preferred` ones, and against the `fallback` ones in any bracket
// where those are no yardstick.
pub fn judge(groups: [Group], number: Int, preferred: [Int], fallback: [Int]) -> Standing {
  proved require 0 <= number < groups.size
  proved require every it in preferred { 0 <= it < groups.size }
  proved require every it in fallback { 0 <= it < groups.size }

  spec days = days_by_group(groups)
  spec others = yardstick.falling_back(pooled(days, preferred), pooled(days, fallback))
  claim tally.is_total(result.tally, days[number].map(day => day.tally))
  claim is_standing(result, days[number], others)

  (first, second) = (pool(groups, preferred), pool(groups, fallback))
  peers = List.filled_by(bracket_count, place => {
    if is_yardstick(first[place]) { first[place] } else { second[place] }
  })

  prove every place in 0..bracket_count { is_bracket_total(peers[place], others, place) } by {
    yardstick.falls_back_by_bracket(pooled(days, preferred), pooled(days, fallback), place)
  }

  standing_of(groups[number], peers, proof_only(others))
}

spec fn is_pool(brackets: [Tally], days: [Day]) -> Bool {
  brackets.size == bracket_count
    and every place, bracket in brackets { is_bracket_total(bracket, days, place) }
}

spec fn is_bracket_total(bracket: Tally, days: [Day], place: Int) -> Bool {
  bracket.days == days_in(days, place)
    and bracket.feed == feed_in(days, place)
    and bracket.lost_feed == lost_feed_in(days, place)
    and bracket.new_growth == new_growth_in(days, place)
}

// Taking a group's totals from everyone's leaves those of the others.
proof fn others_are_the_rest(groups: [List<Day>], numbers: [Int], at: Int, bracket: Int) {
  require 0 <= at < numbers.size and 0 <= numbers[at] < groups.size

  spec everyone = pooled(groups, numbers)
  spec own = groups[numbers[at]]
  spec others = pooled(groups, numbers.without(at))
  claim days_in(everyone, bracket) == days_in(own, bracket) + days_in(others, bracket)
  claim feed_in(everyone, bracket) == feed_in(own, bracket) + feed_in(others, bracket)
  claim lost_feed_in(everyone, bracket)
    == lost_feed_in(own, bracket) + lost_feed_in(others, bracket)
  claim new_growth_in(everyone, bracket)
    == new_growth_in(own, bracket) + new_growth_in(others, bracket)

  prove identical(everyone, pooled(groups, numbers[..at]) + own + pooled(groups, numbers[at + 1..]))
  prove identical(others, pooled(groups, numbers[..at]) + pooled(groups, numbers[at + 1..]))
}
