// The panel in which the reader chooses which days to compare.
import ./books
import ./choices
import ./comparison { Standing }
import ./conditions { Selection }
import ./feeds { Feed }
import ./findings
import ./heat_map { HeatMap }
import ./words

pub view Filters() {
  // The button is disabled once it's pressed, so the heading beside it takes the focus.
  fn show_all() {
    choices.select(Selection {})
    Window.focus("filters-heading")
  }

  <section class="panel filters">
    <header>
      <h2 id="filters-heading" tabindex="-1">"Choose the days"</h2>
      <button class="small" disabled={choices.selection == Selection {}} on.click={show_all()}>
        "Show all"
      </button>
    </header>
    <p class="hint">
      "Kg of feed per kg grown, across the farm. Drag over the squares, or along either axis."
    </p>
    <div class="controls">
      <HeatMap/>
      <div>
        <choices.Sliders/>
        <Feeds/>
      </div>
    </div>
  </section>
}

view Feeds() {
  <div class="feeds" role="group" aria-label="Feed type">
    <p><b>"Feed"</b><span>"per kg grown, and against the other feeds"</span></p>
    for feed, standing in findings.feeds key feed {
      <FeedButton feed={feed} standing={standing}/>
    }
  </div>
  if findings.days_on_several_feeds > 0 {
    <p class="hint several-feeds">
      "The feeds' gaps leave out {findings.days_on_several_feeds.with_commas()} of the farm's measured days. Several feeds were given between the same two weighings, so nothing shows which grew the fish."
    </p>
  }
}

view FeedButton(feed: Feed, standing: Standing) {
  live price = words.price(books.shown.cents_a_kilo(feed))

  <button
    class="plain feed feed-{feed}"
    aria-pressed={choices.selection.feed == feed}
    on.click={choices.toggle_feed(feed)}
  >
    <span class="pellet"></span>
    <span class="name">"{books.feeds[feed]} " <small>{@price}</small></span>
    <b>{words.ratio(standing.tally.ratio())}</b>
    <span class="finding {standing.verdict().name}">{words.gap(standing)}</span>
  </button>
}
