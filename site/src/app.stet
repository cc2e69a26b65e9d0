import ./overview { Overview }
import ./masthead { Masthead }
import ./about { Answers, Method }
import ./books
import ./cage_sheet { CageSheet }
import ./choices
import ./filters { Filters }
import ./growth_chart { GrowthChart }
import ./league { League }

view Page() {
  <header class="sea">
    <Masthead/>
    <Overview/>
  </header>
  <main class="dashboard">
    <Filters/>
    <div class="results">
      <League/>
      <GrowthChart/>
      <Answers key={books.farm_number}/>
      <Method/>
    </div>
  </main>
  if choices.opened is some(cage) {
    <CageSheet key={(books.farm_number, cage)} number={cage}/>
  }
}
