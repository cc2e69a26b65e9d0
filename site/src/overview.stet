// The top of the page: the main finding, the totals, and the cages as they lie in the sea.
import ./books
import ./choices
import ./comparison { Standing }
import ./curves { grams }
import ./findings
import ./on_show
import ./tally
import ./words

live standings = findings.ranked.map(row => row.standing)
live total = tally.total(@standings.map(standing => standing.tally))

fn headline(all: [Standing]) -> Text {
  if all.size == 1 { return "It takes a second cage to compare this one with." }
  if all.all(it => it.verdict() is :unjudged) {
    return "These days are too few to compare the cages."
  }

  wasteful = all.filter(it => it.verdict().is_blamed())
  if wasteful.is_empty() { return "No cage stands out as wasteful on these days." }

  extra = words.tonnes(wasteful.sum(it => it.extra_feed()))
  cost = words.euros(wasteful.sum(it => it.extra_cents()))
  "{wasteful.size.with_noun("cage", "cages")} used {extra} of extra feed, worth about {cost}."
}

pub view Overview() {
  <div class="overview">
    <div>
      <p class="headline" role="status">{headline(@standings)}</p>
      <dl class="totals">
        <div><dt>"feed given"</dt><dd>{words.tonnes(@total.feed)}</dd></div>
        <div><dt>"fish grown"</dt><dd>{words.tonnes(@total.growth / 1000)}</dd></div>
        <div><dt>"kg of feed per kg"</dt><dd>{words.ratio(@total.ratio())}</dd></div>
        <div><dt>"fed to fish that died"</dt><dd>{words.tonnes(@total.lost_feed)}</dd></div>
      </dl>
    </div>
    <div
      class={on_show.kind.pens_class}
      style.--letters={books.longest_name}
      role="group"
      aria-label="The cages"
    >
      for number in 0..books.cages.size { <Pen number={number}/> }
    </div>
  </div>
}

// Any longer, and seven fish would fill their net.
const longest_fish = 1.4

view Pen(number: Int) {
  live name = books.cages[number].name
  live standing = findings.standing_of(number)
  live weight = books.days[number].last()?.evening_weight else 0
  id: HtmlName = "pen-{number}"

  <button
    id={id}
    class="plain pen {@standing.verdict().name}"
    aria-label="Cage {@name}: {words.finding(@standing.verdict())}"
    on.click={choices.open(number, id)}
  >
    <span class="net">
      if books.cages[number].book.alive > 0 {
        <Shoal length={min(grams(@weight).cbrt() / 7.0, longest_fish)} turn={number * 47}/>
      }
    </span>
    <b>{@name}</b>
    <small>{words.gap(@standing)}</small>
  </button>
}

// Fish circle their cage, as sea bass do. A fish's length goes with the cube root of its weight.
view Shoal(length: F64, turn: Int) {
  <svg viewBox="-50 -50 100 100" aria-hidden="true">
    for i in 0..7 {
      <path
        d="M9 0Q3 -4.5 -5 -0.8L-9.5 -3.5L-8 0L-9.5 3.5L-5 0.8Q3 4.5 9 0Z"
        transform="rotate({turn + i * 51}) translate(0 {-35 - i % 2 * 6}) scale({length.round_to(2)})"
      />
    }
  </svg>
}
