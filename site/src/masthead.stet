// Says which farm is on show, and has the buttons for its records.
import icons { Icon }
import uploads
import ./books
import ./farm
import ./my_farm
import ./on_show
import ./records
import ./words

fn save() {
  name = on_show.mine?.file_name else "farm-{on_show.number}.csv"
  Files.download(Files.from_bytes(name, "text/csv", records.write(books.shown)))
}

// Some of the buttons go once they're pressed, and hand the focus to the farm's name.
fn focus_name() { Window.focus("farm-name") }

pub view Masthead() {
  live date = words.date(farm.date_of(books.latest_day))

  <div class="masthead">
    <h1><Icon name={icons.fish}/>"Feed Into Fish"</h1>
    <p id="farm-name" tabindex="-1">
      if on_show.mine is some(mine) {
        <b>{mine.file_name}</b>", on {@date}"
      } else {
        "Invented Greek sea bass farm no. {on_show.number}, on {@date}"
      }
    </p>
    <div class="actions">
      <uploads.FileButton
        class="small"
        accept=".csv,text/csv"
        multiple={false}
        on.files={for file in value { my_farm.open(file) }}
      >
        <Icon name={icons.folder_open}/>"Open records"
      </uploads.FileButton>
      <button class="small" on.click={save()}><Icon name={icons.download}/>"Save records"</button>
      if my_farm.can_forget {
        <button class="small" on.click={my_farm.ask_to_forget()}>
          <Icon name={icons.trash}/>"Forget my records"
        </button>
      }
      if on_show.can_go_to_mine {
        <a class="button small" href="?farm=mine" on.click={focus_name()}>
          <Icon name={icons.house}/>"My farm"
        </a>
      }
      <a class="button small" href="?farm={on_show.next_number}">
        <Icon name={icons.dices}/>
        {on_show.kind.invent_label}
      </a>
    </div>
  </div>
  if on_show.mine?.is_kept == false {
    <div class="alert warning not-kept">
      <p role="alert">
        "This browser couldn't keep these records, so you'll have to open them again after a reload."
      </p>
    </div>
  }
  if my_farm.problem is some(problem) {
    <div class="alert danger problem">
      <p role="alert">{problem}</p>
      <button
        class="small"
        on.click={
          my_farm.dismiss_problem()
          focus_name()
        }
      >
        "Dismiss"
      </button>
    </div>
  }
}
