// The table that ranks the cages.
import fields
import extra/data_table { column }
import ./books
import ./choices
import ./comparison { Verdict }
import ./findings
import ./late_deaths { LateDeathsNote }
import ./ranking { Ranked }
import ./sampling { ProjectedNote }
import ./struck_out { StruckOutNote }
import ./words

// A figure that may be +∞, or beyond any Int, where the table would sort an i128 as text. Its cell
// shows `text`, and its column is sorted by `value`.
data Figure { text: Text = words.blank, value: F64? = none }
Figure is fields.Fields

data Line {
  cage: Int,
  name: Text,
  verdict: Verdict,
  ratio: Int?,
  // A cage that can't be judged has none of the rest.
  rank: Int? = none,
  matched_ratio: Int? = none,
  others_ratio: Figure = Figure {},
  growth: Int? = none,
  deaths: Int? = none,
  gap: Figure = Figure {},
  cost: Figure = Figure {},
}

Line is fields.Fields

// The value of a gap of +∞.
const off_the_scale = F64(Int.max_value())

fn line_of(row: Ranked, rank: Int, name: Str) -> Line {
  standing = row.standing
  line = Line { cage: row.cage, name, verdict: standing.verdict(), ratio: standing.tally.ratio() }
  if not standing.is_judged() { return line }

  (others, causes, cents) =
    (standing.expected_ratio(), standing.excess_by_cause(), standing.extra_cents())
  gap = if standing.is_off_the_scale() {
    off_the_scale
  } else {
    standing.excess().map(it => F64(it))
  }

  Line {
    ..line,
    rank,
    matched_ratio: standing.matched_ratio(),
    others_ratio: Figure { text: words.ratio(others), value: others.map(it => F64(it)) },
    growth: causes.map(both => both.0),
    deaths: causes.map(both => both.1),
    gap: Figure { text: words.gap(standing), value: gap },
    cost: Figure { text: words.signed_euros(cents), value: F64(cents) },
  }
}

live lines = List.filled_by(findings.ranked.size, i => {
  row = findings.ranked[i]
  line_of(row, i + 1, books.cages[row.cage].name)
})

// The most that any bar reaches to either side, in thousandths. It's at least 20%, so that small
// gaps look small.
live reach =
  max(200, @lines.map(line => (line.growth else 0).abs() + (line.deaths else 0).abs()).max() else 0)

pub view League() {
  live columns = [
    column("rank", "#", cell_class: "rank card-top"),
    column("name", "Cage", cell_class: "cage card-top"),
    column("ratio", "Feed per kg", cell_class: "ratio"),
    column("matched_ratio", "Where matched", cell_class: "matched"),
    column("others_ratio.value", "Others", cell_class: "others"),
    column("bars", "Less or more feed", cell_class: "bars", has_data: false),
    column("growth", "From growth", cell_class: "growth"),
    column("deaths", "From deaths", cell_class: "deaths"),
    column("gap.value", "Gap", cell_class: "gap"),
    column("cost.value", "Cost", cell_class: "cost"),
  ]
  live table = data_table.table(@lines, line => line.name, @columns, default_sort: "rank")

  <section
    class="panel league"
    class.long-names={books.longest_name > 3}
    style.--letters={books.longest_name}
  >
    <header>
      <h2>"Which cages waste feed?"</h2>
      <p class="chosen">{words.selection(choices.selection, books.feeds)}</p>
    </header>
    <p class="hint">
      "Each cage's feed per kg grown. Where other cages match its fish size and temperature, it's compared with what they needed. The gap comes from "
      <span class="key poor_growth">"poor growth"</span>
      " or from "
      <span class="key deaths">"feed spent on fish that later died"</span>
      ". Click a cage for its logbook."
    </p>
    <data_table.Table table={@table} label="Cage ranking" cards={false} cell={Cell}/>
    <LateDeathsNote/>
    <StruckOutNote/>
    if @lines.size > 1 and @lines.any(line => line.rank is none) {
      <p class="hint too-few">
        "A cage is ranked once {comparison.min_matched_days} of its measured days can be matched in other cages. Choose more days to rank the rest."
      </p>
    }
    <ProjectedNote/>
  </section>
}

view Cell(line: Line, field: Text) {
  match field {
    "rank" => if line.rank is some(rank) { "{rank}" } else { {words.blank} }
    "name" => {
      <button
        id={choices.name_id(line.cage)}
        class="link row-link"
        aria-label="Open cage {line.name}"
        on.click={choices.open(line.cage, choices.name_id(line.cage))}
      >
        <b>{line.name}</b>
      </button>
      <span class="finding {line.verdict.name}">{words.finding(line.verdict)}</span>
    }
    "ratio" => "{words.ratio(line.ratio)}"
    "matched_ratio" => "{words.ratio(line.matched_ratio)}"
    "others_ratio.value" => "{line.others_ratio.text}"
    "bars" if line.gap.value == off_the_scale => <FullBar cause={line.verdict}/>
    "bars" => <Bars growth={line.growth else 0} deaths={line.deaths else 0}/>
    "growth" => "{words.signed_percent(line.growth)}"
    "deaths" => <span>{words.signed_percent(line.deaths)}</span>
    "gap.value" => <span>{line.gap.text}</span>
    else => <span>{line.cost.text}</span>
  }
}

// The two bars are stacked if they point the same way, and otherwise both start from the middle.
view Bars(growth: Int, deaths: Int) {
  <div class="gap-bars" aria-hidden="true">
    <Bar cause={:poor_growth} from={0} length={growth}/>
    <Bar
      cause={:deaths}
      from={if (growth < 0) == (deaths < 0) { growth } else { 0 }}
      length={deaths}
    />
  </div>
}

view FullBar(cause: Verdict) {
  <div class="gap-bars" aria-hidden="true"><Bar cause={cause} from={0} length={@reach}/></div>
}

view Bar(cause: Verdict, from: Int, length: Int) {
  scale = 50.0 / F64(@reach)

  <i
    class={cause.name}
    class.saving={length < 0}
    style.left="{(50.0 + F64(min(from, from + length)) * scale).round_to(1)}%"
    style.width="{(F64(length.abs()) * scale).round_to(1)}%"
  ></i>
}
