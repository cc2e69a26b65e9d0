import widgets/dialog
import ./overview { Overview }
import ./masthead { Masthead }
import ./my_farm
import ./about { Answers, Method }
import ./books
import ./cage_sheet { CageSheet }
import ./choices
import ./filters { Filters }
import ./growth_chart { GrowthChart }
import ./kept_strikes
import ./league { League }
import ./records

// The records are forgotten only once the reader has said yes.
claim before my_farm.forget() { dialog.confirm returned true }

// My farm's strikes are cleared only after that yes, or a file that wasn't refused.
claim before kept_strikes.clear_mine() { dialog.confirm returned true or records.read returned _ }

view Page() {
  if my_farm.is_asked_for and my_farm.state is :loading {
    <main class="dashboard"><p role="status">"Opening your records…"</p></main>
  } else {
    <Dashboard/>
  }
  <dialog.ConfirmDialog/>
}

view Dashboard() {
  <header class="sea">
    <Masthead/>
    <Overview/>
  </header>
  <main class="dashboard">
    <Filters key={books.mine?.edition}/>
    <div class="results">
      <League key={books.mine?.edition}/>
      <GrowthChart/>
      if books.mine is none { <Answers key={books.farm_number}/> }
      <Method/>
    </div>
  </main>
  if choices.opened is some(cage) {
    <CageSheet key={(books.identity, cage)} number={cage}/>
  }
}
