import ./overview { Overview }
import ./masthead { Masthead }
import ./about { Answers, Method }
import ./books
import ./cage_sheet { CageSheet }
import ./choices
import ./filters { Filters }
import ./growth_chart { GrowthChart }
import ./league { League }

view Page() {
  <header class="sea">
    <Masthead/>
    <Overview/>
  </header>
  <main class="dashboard">
    <Filters/>
    <div class="results">
      <League key={books.mine?.edition}/>
      <GrowthChart/>
      if books.mine is none { <Answers key={books.farm_number}/> }
      <Method/>
    </div>
  </main>
  if choices.opened is some(cage) {
    <CageSheet key={(books.identity, cage)} number={cage}/>
  }
}
