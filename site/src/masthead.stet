// Says which farm is on show, and has the buttons for its records.
import icons { Icon }
import ./books
import ./farm
import ./records
import ./words

fn save() {
  name = "farm-{books.farm_number}.csv"
  Files.download(Files.from_bytes(name, "text/csv", records.write(books.shown)))
}

pub view Masthead() {
  <div class="masthead">
    <h1><Icon name={icons.fish}/>"Feed Into Fish"</h1>
    <p>
      "Invented Greek sea bass farm no. {books.farm_number}, on {words.date(farm.date_of(farm.today))}"
    </p>
    <div class="actions">
      <button class="small" on.click={save()}><Icon name={icons.download}/>"Save records"</button>
      <a class="button small" href="?farm={books.farm_number + 1}">
        <Icon name={icons.dices}/>"Invent another farm"
      </a>
    </div>
  </div>
}
