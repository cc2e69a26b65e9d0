// How the page writes its numbers and findings.
import time
import ./comparison { Standing, Verdict }
import ./conditions { Axis, Selection, Span }
import ./tally

pub const blank = "–"

// Grams of feed for each kilogram, written as kilograms for each kilogram.
pub fn ratio(grams: i128?) -> Text {
  if grams == tally.infinite { return "∞" }
  hundredths = ((grams else return blank) + 5) / 10
  "{hundredths / 100}.{Int(hundredths % 100).zero_pad(2)}"
}

pub fn percent(thousandths: Int) -> Text { "{thousandths.abs() / 10}.{thousandths.abs() % 10}%" }

pub fn signed_percent(thousandths: Int?) -> Text {
  amount = thousandths else return blank
  "{sign(amount)}{percent(amount)}"
}

pub fn gap(standing: Standing) -> Text {
  if standing.is_off_the_scale() { "+∞" } else { signed_percent(standing.excess()) }
}

// Costs are estimates, so they're rounded to €100.
pub fn euros(cents: i128) -> Text { "€{with_commas(hundreds_of_euros(cents).abs() * 100)}" }

fn with_commas(amount: i128) -> Text {
  if amount < 1000 { return "{amount}" }
  "{with_commas(amount / 1000)},{Int(amount % 1000).zero_pad(3)}"
}

pub fn signed_euros(cents: i128) -> Text { "{sign(hundreds_of_euros(cents))}{euros(cents)}" }

fn hundreds_of_euros(cents: i128) -> i128 { (cents + 5000).floor_div(10_000) }

fn sign(amount: i128) -> Str {
  if amount > 0 { "+" } else if amount < 0 { "−" } else { "" }
}

const months: List<Text> = [
  "Jan", "Feb", "Mar", "Apr", "May", "Jun", "Jul", "Aug", "Sep", "Oct", "Nov", "Dec",
]

pub fn month(date: time.Date) -> Text {
  "{months[date.month - 1]} ’{(date.year % 100).zero_pad(2)}"
}

pub fn date(day: time.Date) -> Text { "{day.day} {months[day.month - 1]} {day.year}" }

pub fn fish_weight(milligrams: Int) -> Text { "{(F64(milligrams) / 1000.0).to_fixed(1)} g" }

pub fn kilos(grams: Int) -> Text { "{(grams + 500).floor_div(1000).with_commas()} kg" }

pub fn tonnes(grams: i128) -> Text {
  if grams < 1_000_000 { kilos(Int(grams)) } else { "{(F64(grams) / 1e6).to_fixed(1)} t" }
}

pub fn price(cents_a_kilo: Int?) -> Text {
  cents = cents_a_kilo else return blank
  "€{cents / 100}.{(cents % 100).zero_pad(2)}/kg"
}

// The outer bands are open, so a span that reaches one has no limit on that side.
pub fn span(axis: Axis, bands: Span) -> Text {
  if bands.from == bands.to { return "of no {axis.name}" }
  match (bands.from == axis.start, bands.to == axis.end()) {
    (true, true) => "of any {axis.name}"
    (true, false) => "under {bands.to} {axis.unit}"
    (false, true) => "of {bands.from} {axis.unit} or more"
    (false, false) => "of {bands.from} to {bands.to} {axis.unit}"
  }
}

pub fn selection(chosen: Selection, feeds: [Text]) -> Text {
  water = span(:temperature, chosen.temperatures)
  feed = if chosen.feed is some(number) { feeds[number][..] } else { "any feed" }
  "Fish {span(:size, chosen.sizes)}, in water {water}, on {feed}"
}

pub table finding(verdict: Verdict) -> Str {
  :unjudged    => "Too little to compare"
  :thrifty     => "Thrifty"
  :in_line     => "In line"
  :poor_growth => "Poor growth"
  :deaths      => "Fed fish that died"
}

expect ratio(1994) == "1.99" and ratio(1995) == "2.00" and ratio(none) == blank

expect signed_percent(-7) == "−0.7%"
  and signed_percent(120) == "+12.0%"
  and signed_percent(0) == "0.0%"

expect signed_euros(1_235_000) == "+€12,400" and signed_euros(-20_000) == "−€200"
expect signed_euros(-4000) == "€0"
