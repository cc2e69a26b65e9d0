// How the figures are made, and what was planted in this farm for them to find.
import ./books
import ./comparison {
  long_record_days, min_matched_days, min_peer_days, short_record_tolerance, tolerance,
}
import ./conditions { first_split, last_split, split_step }
import ./logbook { many_deaths_percent }
import ./setting_aside { min_measured_days, set_aside_from }

pub view Method() {
  <section class="panel method">
    <h2>"How is this worked out?"</h2>
    <dl>
      <div>
        <dt>"Growth follows warmth"</dt>
        <dd>
          "Fish are weighed every month or so. The growth between two weighings is shared among the days by their degrees above 10 °C. Days after the latest weighing are only projected, and are never ranked."
        </dd>
      </div>
      <div>
        <dt>"Total feed over total growth"</dt>
        <dd>
          "Ratios are never averaged. Harvested fish count as growth. A fish that died before the latest weighing doesn't, and its share of each earlier day's feed is put down to deaths. Later deaths aren't counted. A cage's sheet tells of them, and so does a line under the ranking once they're {many_deaths_percent}% of its fish."
        </dd>
      </div>
      <div>
        <dt>"Like for like"</dt>
        <dd>
          "In each square of the map, a cage's new growth is priced at the feed that other cages needed there. For this, the map's top row is split at {first_split} g, and then at every {split_step} g up to {last_split.with_commas()} g. Days with no match are left out."
        </dd>
      </div>
      <div>
        <dt>"Only new growth earns feed"</dt>
        <dd>
          "That's weight above the heaviest that a cage's fish have yet been, so regained weight doesn't earn feed twice. “Where matched” and “Others” are both per kg of new growth. “Feed per kg” and the other plain ratios still believe a lighter sample. A sample that's heavy by chance still flatters its cage."
        </dd>
      </div>
      <div>
        <dt>"Wasteful cages are set aside"</dt>
        <dd>
          "To judge a cage, the others are ranked without it. While the first is {set_aside_from / 10}% or more over, it's set aside and the rest are ranked again. Where those that remain have under {min_peer_days} days or no new growth, those set aside serve too, so a wasteful cage can still flatter there. For the feeds, cages are set aside once for the whole farm, and never serve."
        </dd>
      </div>
      <div>
        <dt>"A new cage is no yardstick"</dt>
        <dd>
          "A cage with under {min_measured_days} measured days in all, whatever is chosen, serves in no yardstick, takes no part in setting aside, and counts in no feed's gap. It still counts in the totals, the map, the curves and the feeds' ratios."
        </dd>
      </div>
      <div>
        <dt>"A feed is compared only where it was given alone"</dt>
        <dd>
          "A feed's gap counts only the stretches, from stocking or one weighing to the next, in which it was the only feed given. Their unfed days count for it too. A stretch with several feeds, or none, counts for no feed. A feed's ratio still goes by the feed that each day names."
        </dd>
      </div>
      <div>
        <dt>"A short record needs a wider gap"</dt>
        <dd>
          "It takes {min_matched_days} matched days to be ranked. With under {long_record_days}, a cage or a feed is in line unless its gap is {short_record_tolerance / 10}% or more. With {long_record_days} or more, {tolerance / 10}% is enough."
        </dd>
      </div>
    </dl>
  </section>
}

pub view Answers() {
  var is_shown = false

  <section class="panel answers">
    <header>
      <h2>"What's really wrong?"</h2>
      <button aria-expanded={@is_shown} on.click={@is_shown = not @is_shown}>
        if @is_shown { "Hide the answers" } else { "Show the answers" }
      </button>
    </header>
    <p class="hint">
      "This farm was invented with a trouble in {books.cages.count(cage => cage.trouble is not none)} of its cages. Some show only in cold or warm water, or after a weighing. Can you find them all?"
    </p>
    if @is_shown {
      <ul>
        for cage in books.cages key cage.name {
          if cage.trouble is some(trouble) { <li><b>{cage.name}</b>" {trouble.story}"</li> }
        }
      </ul>
    }
  </section>
}
