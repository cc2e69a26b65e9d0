import widgets/dialog
import ./overview { Overview }
import ./masthead { Masthead }
import ./my_farm
import ./about { Answers, Method }
import ./cage_sheet { CageSheet }
import ./choices
import ./filters { Filters }
import ./growth_chart { GrowthChart }
import ./kept_strikes
import ./league { League }
import ./on_show
import ./records

// The records are forgotten only once the reader has said yes.
claim before my_farm.forget() { dialog.confirm returned true }

// My farm's strikes are cleared only after that yes, or a file that wasn't refused.
claim before kept_strikes.clear_mine() { dialog.confirm returned true or records.read returned _ }

view Page() {
  if my_farm.is_asked_for and my_farm.state is :loading {
    <main class="dashboard"><p role="status">"Opening your records…"</p></main>
  } else {
    <Dashboard/>
  }
  <dialog.ConfirmDialog/>
}

view Dashboard() {
  <header class="sea">
    <Masthead/>
    <Overview/>
  </header>
  <main class="dashboard">
    <Filters key={on_show.edition}/>
    <div class="results">
      <League key={on_show.edition}/>
      <GrowthChart/>
      if on_show.kind.has_planted_troubles { <Answers key={on_show.number}/> }
      <Method/>
    </div>
  </main>
  if choices.opened is some(cage) {
    <CageSheet key={(on_show.identity, cage)} number={cage}/>
  }
}
