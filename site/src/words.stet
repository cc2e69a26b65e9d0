// How the page writes its numbers and findings.
import ./comparison { Verdict }

pub const blank = "–"

// Grams of feed for each kilogram, written as kilograms for each kilogram.
pub fn ratio(grams: Int?) -> Text {
  hundredths = ((grams else return blank) + 5) / 10
  "{hundredths / 100}.{(hundredths % 100).zero_pad(2)}"
}

pub fn percent(thousandths: Int) -> Text { "{thousandths.abs() / 10}.{thousandths.abs() % 10}%" }

pub fn signed_percent(thousandths: Int?) -> Text {
  amount = thousandths else return blank
  "{sign(amount)}{percent(amount)}"
}

// Costs are estimates, so they're rounded to €100.
pub fn euros(cents: Int) -> Text { "€{(hundreds_of_euros(cents).abs() * 100).with_commas()}" }

pub fn signed_euros(cents: Int?) -> Text {
  amount = cents else return blank
  "{sign(hundreds_of_euros(amount))}{euros(amount)}"
}

fn hundreds_of_euros(cents: Int) -> Int { (cents + 5000).floor_div(10_000) }

fn sign(amount: Int) -> Str {
  if amount > 0 { "+" } else if amount < 0 { "−" } else { "" }
}

pub table finding(verdict: Verdict) -> Str {
  :unjudged    => "Too little to compare"
  :thrifty     => "Thrifty"
  :in_line     => "In line"
  :poor_growth => "Poor growth"
  :deaths      => "Fed fish that died"
}

expect ratio(1994) == "1.99" and ratio(1995) == "2.00" and ratio(none) == blank

expect signed_percent(-7) == "−0.7%"
  and signed_percent(120) == "+12.0%"
  and signed_percent(0) == "0.0%"

expect signed_euros(1_235_000) == "+€12,400" and signed_euros(-20_000) == "−€200"
expect signed_euros(-4000) == "€0"
