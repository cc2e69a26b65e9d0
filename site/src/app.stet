import icons { Icon }
import ./farm
import ./overview { Overview }
import ./words
import ./cage_sheet { CageSheet }
import ./choices
import ./filters { Filters }
import ./growth_chart { GrowthChart }
import ./league { League }

view Page() {
  <header class="sea">
    <div class="masthead">
      <h1><Icon name={icons.fish}/>"Feed Into Fish"</h1>
      <p>"An invented sea bass farm in Greece, on {words.date(farm.date_of(farm.today))}"</p>
    </div>
    <Overview/>
  </header>
  <main class="dashboard">
    <Filters/>
    <div class="results">
      <League/>
      <GrowthChart/>
    </div>
  </main>
  if choices.opened is some(cage) { <CageSheet key={cage} number={cage}/> }
}
