import icons { Icon }
import ./farm
import ./overview { Overview }
import ./words
import ./about { Answers, Method }
import ./books
import ./cage_sheet { CageSheet }
import ./choices
import ./filters { Filters }
import ./growth_chart { GrowthChart }
import ./league { League }

view Page() {
  <header class="sea">
    <div class="masthead">
      <h1><Icon name={icons.fish}/>"Feed Into Fish"</h1>
      <p>
        "Invented Greek sea bass farm no. {books.farm_number}, on {words.date(farm.date_of(farm.today))}"
      </p>
      <a class="button small" href="?farm={books.farm_number + 1}">
        <Icon name={icons.dices}/>"Invent another farm"
      </a>
    </div>
    <Overview/>
  </header>
  <main class="dashboard">
    <Filters/>
    <div class="results">
      <League/>
      <GrowthChart/>
      <Answers key={books.farm_number}/>
      <Method/>
    </div>
  </main>
  if choices.opened is some(cage) {
    <CageSheet key={(books.farm_number, cage)} number={cage}/>
  }
}
