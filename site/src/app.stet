import ./filters { Filters }
import ./league { League }

view Page() {
  <header class="sea">
    <h1>"Feed Into Fish"</h1>
  </header>
  <main class="dashboard">
    <Filters/>
    <div class="results">
      <League/>
    </div>
  </main>
}
