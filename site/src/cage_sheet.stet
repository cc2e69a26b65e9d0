// Everything about one cage, in a sheet that opens over the page.
import icons { Icon }
import widgets/dialog
import ./books
import ./choices
import ./comparison { Standing }
import ./conditions { Selection }
import ./findings
import ./late_deaths { LateDeaths }
import ./ledger { Day }
import ./logbook { Logbook }
import ./sampling { LatestWeighing }
import ./timeline { Timeline }
import ./weighings { Weighings }
import ./words

pub view CageSheet(number: Int) {
  live cage = books.cages[number]
  live days = books.days[number]
  live standing = findings.standing_of(number)
  live unmatched = @standing.tally.days - @standing.matched.days
  live set_aside = findings.names_set_aside_for(number)

  <dialog.Sheet
    side={:right}
    class="cage-sheet"
    aria-label="Cage {@cage.name}"
    on.close={choices.close(number)}
  >
    <header>
      <h2>"Cage {@cage.name}"</h2>
      <span class="finding {@standing.verdict().name}">{words.finding(@standing.verdict())}</span>
      <button class="icon ghost" aria-label="Close" on.click={choices.close(number)}>
        <Icon name={icons.x}/>
      </button>
    </header>
    <p class="chosen">{words.selection(choices.selection, books.feeds)}</p>
    <p class="diagnosis">{diagnosis(@standing)}</p>
    if @standing.is_judged() and @standing.has_lost_or_regained() {
      <p class="hint lighter-sample">
        "A sample was lighter than an earlier weight. Lost and regained weight are left out of this comparison."
      </p>
    }
    if @standing.is_judged() and not @set_aside.is_empty() {
      <p class="hint set-aside">
        "Set aside from its yardstick as wasteful: {@set_aside.join(", ")}."
      </p>
    }
    if @standing.is_judged() and @unmatched > 0 {
      <p class="hint unmatched">
        "No other cage was enough like it on {@unmatched} of these {@standing.tally.days} days, so this comparison leaves those out."
      </p>
    }
    <LateDeaths book={@cage.book}/>
    <LatestWeighing number={number}/>

    <h3>"Where the fish are"</h3>
    <HeadCount book={@cage.book}/>

    <h3>"Day by day"</h3>
    <Timeline cage={@cage} days={@days}/>

    <h3>"From weighing to weighing"</h3>
    <Total book={@cage.book} days={@days}/>
    <Weighings number={number}/>
  </dialog.Sheet>
}

fn diagnosis(standing: Standing) -> Text {
  if not standing.is_judged() {
    return "Too few of these days can be matched in other cages to judge this one."
  }

  usage = usage_of(standing)
  if standing.is_unsure() {
    return "{usage} Its {standing.matched.days} matched days are too few to be sure of that gap."
  }

  (extra, cost) = (words.tonnes(standing.extra_feed().abs()), words.euros(standing.extra_cents()))
  match standing.verdict() {
    :deaths =>
      "{usage} That's {extra} more, worth {cost}, and most of it went to fish that later died."
    :poor_growth => "{usage} That's {extra} more, worth {cost}, mostly because the fish that lived grew too little for their feed."
    :thrifty => "{usage} That's {extra} less, worth {cost}."
    else => "{usage} That's too small a gap to act on."
  }
}

fn usage_of(standing: Standing) -> Text {
  if standing.matched.new_growth <= 0 {
    given = words.tonnes(standing.matched.feed)
    return "It used {given} of feed and had no new growth, which is all that earns feed."
  }

  (own, others) = (words.ratio(standing.matched_ratio()), words.ratio(standing.expected_ratio()))
  "It used {own} kg of feed for each kg grown, where the others needed {others}."
}

view HeadCount(book: Logbook) {
  <div class="head-count" aria-hidden="true">
    <i class="alive" style.flex-grow={book.alive}></i>
    <i class="harvested" style.flex-grow={book.harvested}></i>
    <i class="dead" style.flex-grow={book.dead}></i>
  </div>
  <p class="equation fish">
    <span><b>{book.stocked.with_commas()}</b>" stocked"</span>
    " = "
    <span class="alive"><b>{book.alive.with_commas()}</b>" alive"</span>
    " + "
    <span class="harvested"><b>{book.harvested.with_commas()}</b>" harvested"</span>
    " + "
    <span class="dead"><b>{book.dead.with_commas()}</b>" dead"</span>
  </p>
}

view Total(book: Logbook, days: [Day]) {
  live tally = comparison.total_of(Selection {}.counted(days))

  <p class="equation total">
    <span><b>{words.kilos(@tally.feed)}</b>" of feed"</span>
    " ÷ "
    <span><b>{words.kilos(@tally.growth / 1000)}</b>" grown"</span>
    " = "
    <span><b>{words.ratio(@tally.ratio())}</b>" over all {@tally.days} measured days"</span>
  </p>
  <p class="hint">
    "Growth counts the fish that were harvested, and not those that died, which ate {words.kilos(@tally.lost_feed)} of this feed."
    if book.late_deaths() > 0 {
      if book.measured_days() > 0 {
        " That covers only those that died by its latest weighing."
      } else {
        " That covers only those that died by a weighing, and it has no sample."
      }
    }
  </p>
}
