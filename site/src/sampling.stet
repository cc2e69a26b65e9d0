// Says which days are only projected, and lets the reader weigh a sample to settle them.
import icons { Icon }
import ./books
import ./choices
import ./growth
import ./words

// Routine weighings are never this many days apart.
const overdue_days = 60

pub view ProjectedNote() {
  live projected = books.cages.sum(cage => cage.book.projected_days())

  <p class="hint projected-note">
    if @projected == 0 {
      "Every cage was weighed today, so no days are projected."
    } else {
      "In all, {@projected} days since the cages' latest weighings are projected, and aren't ranked."
    }
    for i, cage in books.cages if cage.book.projected_days() >= overdue_days key i {
      id: HtmlName = "overdue-{i}"
      " "
      <button id={id} class="link" on.click={choices.open(i, id)}>
        "{cage.name} hasn't been weighed for {cage.book.projected_days()} days."
      </button>
    }
  </p>
}

pub view Sampling(number: Int) {
  live cage = books.cages[number]
  live waiting = @cage.book.projected_days()
  live projection =
    growth.daily_weights(books.invented[number].book).last() else @cage.book.stocking_weight

  // Each button is gone or disabled once it's pressed, so it hands the focus to the other.
  fn weigh() {
    books.weigh(number)
    Window.focus("undo-weighing")
  }

  fn undo() {
    books.undo_weighing(number)
    Window.focus("weigh")
  }

  <div class="sampling" class.overdue={@waiting >= overdue_days}>
    <p role="status">
      if @waiting > 0 {
        "It was last weighed {@waiting} days ago. Those days are projected, and aren't ranked."
      } else if @cage.todays_sample is some(sample) {
        "Today's sample averaged {words.fish_weight(sample)}, against a projection of {words.fish_weight(@projection)}. "
        <button id="undo-weighing" class="link" on.click={undo()}>"Undo"</button>
      }
    </p>
    <button id="weigh" class="primary" disabled={@waiting == 0} on.click={weigh()}>
      <Icon name={icons.scale}/>
      "Weigh a sample today"
    </button>
  </div>
}
