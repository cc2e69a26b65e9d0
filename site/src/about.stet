// How the figures are made, and what was planted in this farm for them to find.
import ./books
import ./comparison { min_compared_days, tolerance }

pub view Method() {
  <section class="panel method">
    <h2>"How is this worked out?"</h2>
    <dl>
      <div>
        <dt>"Growth follows warmth"</dt>
        <dd>
          "Fish are weighed every month or so. The growth between two weighings is shared among the days by their degrees above 10 °C. Days after the latest weighing are only projected, and are never ranked."
        </dd>
      </div>
      <div>
        <dt>"Total feed over total growth"</dt>
        <dd>
          "Ratios are never averaged. Harvested fish count as growth. A fish that died before the latest weighing doesn't, and its share of each earlier day's feed is put down to deaths."
        </dd>
      </div>
      <div>
        <dt>"Like for like"</dt>
        <dd>
          "In each square of the map, a cage's growth is priced at the feed that the other cages needed there. Days with no match are left out, it takes {min_compared_days} matched days to be ranked, and a gap under {tolerance / 10}% is in line. A wasteful cage flatters those that are compared with it, and the feeds that it didn't eat."
        </dd>
      </div>
    </dl>
  </section>
}

pub view Answers() {
  var is_shown = false

  <section class="panel answers">
    <header>
      <h2>"What's really wrong?"</h2>
      <button aria-expanded={@is_shown} on.click={@is_shown = not @is_shown}>
        if @is_shown { "Hide the answers" } else { "Show the answers" }
      </button>
    </header>
    <p class="hint">
      "This farm was invented with a trouble in {books.cages.count(cage => cage.trouble is not none)} of its cages. Some show only in cold or warm water, or after a weighing. Can you find them all?"
    </p>
    if @is_shown {
      <ul>
        for cage in books.cages key cage.name {
          if cage.trouble is some(trouble) { <li><b>{cage.name}</b>" {trouble.story}"</li> }
        }
      </ul>
    }
  </section>
}
