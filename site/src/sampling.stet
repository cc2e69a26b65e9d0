// Says which days are only projected, and lets the reader weigh a sample to settle them.
import icons { Icon }
import ./books
import ./farm { Cage }
import ./on_show
import ./sheet_links { SheetLink }
import ./todays_samples
import ./words

pub view ProjectedNote() {
  live projected = books.cages.sum(cage => cage.book.projected_days())

  <p class="hint projected-note">
    if @projected == 0 and on_show.kind.can_weigh_today {
      "Every cage was weighed today, so no days are projected."
    } else if @projected == 0 {
      "Every cage's records end with a weighing, so no days are projected."
    } else if @projected == 1 {
      "One day since a cage's latest weighing is projected, and isn't ranked."
    } else {
      "In all, {@projected} days since the cages' latest weighings are projected, and aren't ranked."
    }
    for i, cage in books.cages if cage.is_overdue(books.latest_day) key i {
      " "
      <SheetLink cage={i} id="overdue-{i}">
        "{cage.name} hasn't been weighed for {cage.days_unweighed(books.latest_day)} days."
      </SheetLink>
    }
  </p>
}

// The part of a sheet that tells of its cage's latest weighing.
pub view LatestWeighing(number: Int) {
  live cage = books.cages[number]

  <div class="sampling" class.overdue={@cage.is_overdue(books.latest_day)}>
    if on_show.kind.can_weigh_today {
      <WeighToday number={number}/>
    } else {
      <p>{weighing_note(@cage, books.latest_day)}</p>
    }
  </div>
}

// Says how long a cage has gone unweighed. It's none if it was weighed on the farm's latest day.
fn time_unweighed(cage: Cage, latest_day: Int) -> Text? {
  waiting = cage.days_unweighed(latest_day)
  if waiting == 0 { return none }
  days = waiting.with_noun("day", "days")
  if cage.book.measured_days() == 0 {
    "It hasn't been weighed in the {days} since it was stocked."
  } else {
    "It was last weighed {days} ago."
  }
}

// Where nothing can be weighed, a sheet only says how things stand.
fn weighing_note(cage: Cage, latest_day: Int) -> Text {
  ended = words.date(farm.date_of(cage.last_day()))
  var note = if cage.book.alive == 0 {
    "It has been empty since {ended}."
  } else {
    time_unweighed(cage, latest_day) else "It was last weighed on {ended}."
  }

  if cage.book.alive > 0 and cage.last_day() < latest_day {
    note.add(" Its records end on {ended}.")
  }

  projected = cage.book.projected_days()
  if projected > 0 {
    note.add(
      " It has {projected.with_noun("projected day", "projected days")}, left out of the ranking."
    )
  }

  note
}

view WeighToday(number: Int) {
  live cage = books.cages[number]
  live unweighed = time_unweighed(@cage, books.latest_day)
  live is_weighed = todays_samples.is_weighed(number)
  live projection = todays_samples.projection(number)

  // Each button is gone or disabled once it's pressed, so it hands the focus to the other.
  fn weigh() {
    todays_samples.weigh(number)
    Window.focus("undo-weighing")
  }

  fn undo() {
    todays_samples.undo(number)
    Window.focus("weigh")
  }

  <p role="status">
    if @unweighed is some(sentence) {
      "{sentence} Those days are projected, and aren't ranked."
    } else if @cage.todays_sample is some(sample) {
      "Today's sample averaged {words.fish_weight(sample)}, against a projection of {words.fish_weight(@projection)}."
    }
    if @is_weighed {
      is_struck_out = @unweighed is not none
      if is_struck_out { " Today's sample is struck out. " } else { " " }
      <button id="undo-weighing" class="link" on.click={undo()}>
        if is_struck_out { "Undo the weighing" } else { "Undo" }
      </button>
    }
  </p>
  <button id="weigh" class="primary" disabled={@is_weighed} on.click={weigh()}>
    <Icon name={icons.scale}/>
    "Weigh a sample today"
  </button>
}
