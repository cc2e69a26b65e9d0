// Which farm the page is showing, and what can be done with it.
import router
import ./my_farm
import ./strikes { FarmId }

// How the two kinds of farm differ. A view asks for the column that it needs.
pub table Kind | has_planted_troubles: Bool | can_weigh_today: Bool | pens_class: Literal
    | invent_label: Str {
  invented | true  | true  | "pens"     | "Invent another farm"
  mine     | false | false | "own-pens" | "Invent a farm"
}

// An invented farm's number is in the address, so a link shows a friend the same farm. Anything
// else there is farm 1, and so is "mine" while there are no records.
pub live number = Int(u32.of(router.query("farm")?.to_int() else 1) else 1)

// The reader's own records, if it's those that are on show.
pub live mine = if my_farm.is_asked_for and my_farm.state is :opened(opened) {
  opened
} else {
  none
}

pub live kind = if @mine is none { Kind.invented } else { Kind.mine }
pub live id = if @kind is :invented { FarmId.invented(@number) } else { FarmId.mine }

// It changes with each file that's opened, and is none on all the invented farms.
pub live edition = @mine?.edition

// It changes whenever another farm is shown.
pub live identity = (@number, @edition)

// Where the reader can go from here.
pub live can_go_to_mine = @kind is :invented and my_farm.state is :opened(_)
pub live next_number = if @kind is :invented { @number + 1 } else { 1 }
