// Tells of the deaths since a cage's latest weighing, which the ranking can't count.
import ./books
import ./choices
import ./logbook { Logbook, many_deaths_percent }

// The line under the ranking. A farm's cages are already in name order.
pub view LateDeathsNote() {
  live last = books.cages.find_last_where(cage => cage.book.has_many_late_deaths())

  if @last is not none {
    <p class="hint late-deaths-note">
      "The ranking doesn't count deaths since a cage's latest weighing, and they come to {many_deaths_percent}% or more in "
      for i, cage in books.cages if cage.book.has_many_late_deaths() key i {
        id: HtmlName = "late-deaths-in-{i}"
        <button id={id} class="link" on.click={choices.open(i, id)}>{cage.name}</button>
        " ({cage.book.late_deaths().with_commas()} fish)"
        if i == @last { "." } else { ", " }
      }
    </p>
  }
}

pub view LateDeaths(book: Logbook) {
  live died = book.late_deaths()
  since = if book.measured_days() == 0 { "it was stocked" } else { "its latest weighing" }

  if @died > 0 {
    <p class="late-deaths">
      "{@died.with_commas()} of its fish died after {since}. "
      if @died == 1 { "That death isn't" } else { "Those deaths aren't" }
      " counted in its gap or its ratios."
    </p>
  }
}
