// Says which days are only projected, and lets the reader weigh a sample to settle them.
import icons { Icon }
import ./books
import ./choices
import ./farm { Cage }
import ./on_show
import ./todays_samples
import ./words

pub view ProjectedNote() {
  live projected = books.cages.sum(cage => cage.book.projected_days())

  <p class="hint projected-note">
    if @projected == 0 and on_show.kind.can_weigh_today {
      "Every cage was weighed today, so no days are projected."
    } else if @projected == 0 {
      "Every cage's records end with a weighing, so no days are projected."
    } else if @projected == 1 {
      "One day since a cage's latest weighing is projected, and isn't ranked."
    } else {
      "In all, {@projected} days since the cages' latest weighings are projected, and aren't ranked."
    }
    for i, cage in books.cages if cage.is_overdue(books.latest_day) key i {
      id: HtmlName = "overdue-{i}"
      " "
      <button id={id} class="link" on.click={choices.open(i, id)}>
        "{cage.name} hasn't been weighed for {cage.days_unweighed(books.latest_day)} days."
      </button>
    }
  </p>
}

// Nothing can be weighed on the reader's own farm, so its sheets only say how things stand.
pub view LatestWeighing(cage: Cage) {
  <div class="sampling" class.overdue={cage.is_overdue(books.latest_day)}>
    <p>{weighing_note(cage, books.latest_day)}</p>
  </div>
}

fn weighing_note(cage: Cage, latest_day: Int) -> Text {
  waiting = cage.days_unweighed(latest_day)
  (days, ended) = (waiting.with_noun("day", "days"), words.date(farm.date_of(cage.last_day())))
  var note = if cage.book.alive == 0 {
    "It has been empty since {ended}."
  } else if waiting == 0 {
    "It was last weighed on {ended}."
  } else if cage.book.measured_days() == 0 {
    "It hasn't been weighed in the {days} since it was stocked."
  } else {
    "It was last weighed {days} ago."
  }

  if cage.book.alive > 0 and cage.last_day() < latest_day {
    note.add(" Its records end on {ended}.")
  }

  projected = cage.book.projected_days()
  if projected > 0 {
    note.add(
      " It has {projected.with_noun("projected day", "projected days")}, left out of the ranking."
    )
  }

  note
}

pub view Sampling(number: Int) {
  live cage = books.cages[number]
  live waiting = @cage.book.projected_days()
  live is_weighed = todays_samples.is_weighed(number)
  live projection = todays_samples.projection(number)

  // Each button is gone or disabled once it's pressed, so it hands the focus to the other.
  fn weigh() {
    todays_samples.weigh(number)
    Window.focus("undo-weighing")
  }

  fn undo() {
    todays_samples.undo(number)
    Window.focus("weigh")
  }

  <div class="sampling" class.overdue={@cage.is_overdue(books.latest_day)}>
    <p role="status">
      if @cage.book.measured_days() == 0 {
        "It hasn't been weighed in the {@waiting} days since it was stocked. Those days are projected, and aren't ranked."
      } else if @waiting > 0 {
        "It was last weighed {@waiting} days ago. Those days are projected, and aren't ranked."
      } else if @cage.todays_sample is some(sample) {
        "Today's sample averaged {words.fish_weight(sample)}, against a projection of {words.fish_weight(@projection)}."
      }
      if @is_weighed {
        if @waiting > 0 { " Today's sample is struck out. " } else { " " }
        <button id="undo-weighing" class="link" on.click={undo()}>
          if @waiting > 0 { "Undo the weighing" } else { "Undo" }
        </button>
      }
    </p>
    <button id="weigh" class="primary" disabled={@is_weighed} on.click={weigh()}>
      <Icon name={icons.scale}/>
      "Weigh a sample today"
    </button>
  </div>
}
