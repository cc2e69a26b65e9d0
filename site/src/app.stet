import ./cage_sheet { CageSheet }
import ./choices
import ./filters { Filters }
import ./growth_chart { GrowthChart }
import ./league { League }

view Page() {
  <header class="sea">
    <h1>"Feed Into Fish"</h1>
  </header>
  <main class="dashboard">
    <Filters/>
    <div class="results">
      <League/>
      <GrowthChart/>
    </div>
  </main>
  if choices.opened is some(cage) { <CageSheet key={cage} number={cage}/> }
}
