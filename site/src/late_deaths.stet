// Tells of the deaths since a cage's latest weighing, which the ranking can't count.
import ./books
import ./logbook { Logbook, many_deaths_percent }
import ./sheet_links { CageNames }

// The line under the ranking.
pub view LateDeathsNote() {
  live named = books.numbers.filter(cage => books.cages[cage].book.has_many_late_deaths())

  if not @named.is_empty() {
    <p class="hint late-deaths-note">
      "The ranking doesn't count deaths since a cage's latest weighing, and they come to {many_deaths_percent}% or more in "
      <CageNames cages={@named} id="late-deaths-in">
        view detail(cage) {
          " ({books.cages[cage].book.late_deaths().with_commas()} fish)"
        }
      </CageNames>
    </p>
  }
}

pub view LateDeaths(book: Logbook) {
  live died = book.late_deaths()
  since = if book.measured_days() == 0 { "it was stocked" } else { "its latest weighing" }

  if @died > 0 {
    <p class="late-deaths">
      "{@died.with_commas()} of its fish died after {since}. "
      if @died == 1 { "That death isn't" } else { "Those deaths aren't" }
      " counted in its gap or its ratios."
    </p>
  }
}
