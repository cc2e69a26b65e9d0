// The table of a cage's feed and growth from each weighing to the next, where a sample can be
// struck out.
import fields
import time
import extra/data_table { column }
import ./books
import ./farm
import ./feeds { Feed }
import ./kept_strikes
import ./logbook { Sample, Weight }
import ./on_show
import ./stretch_totals { StretchTotal, by_stretch }
import ./struck_out { StruckOutList }
import ./words

data Line {
  cage: Int,
  last_day: Int,
  until: time.Date,
  is_projected: Bool,
  days: Int,
  // The feeds are sorted by the first one's number. It's text, so that they line up as words do.
  feed_type: Text,
  named_feeds: List<Feed>,
  weight: Weight,
  deaths: Int,
  harvested: Int,
  feed: Int,
  growth: Int,
  ratio: Int?,
}

Line is fields.Fields

fn line_of(stretch: StretchTotal, cage: Int, stocked_on: Int) -> Line {
  (last, tally) = (stretch.last, stretch.tally)
  Line {
    cage,
    last_day: last.number,
    until: farm.date_of(stocked_on + last.number),
    is_projected: last.is_projected,
    days: tally.days,
    feed_type: "{stretch.named_feeds[0]}",
    named_feeds: stretch.named_feeds,
    weight: last.evening_weight,
    deaths: stretch.deaths,
    harvested: stretch.harvested,
    feed: tally.feed,
    growth: tally.growth,
    // Projected growth is a guess, so a ratio from it would only pass for a finding.
    ratio: if last.is_projected { none } else { tally.ratio() },
  }
}

fn strike_out_id(day: Int) -> HtmlName { "strike-out-{day}" }

// A sample's button is gone once it's pressed, so it hands the focus to the sample's other one.
fn strike_out(line: Line) {
  kept_strikes.add(on_show.id, line.cage, Sample { day: line.last_day, weight: line.weight })
  Window.focus(struck_out.put_back_id(line.last_day))
}

pub view Weighings(number: Int) {
  live stocked_on = books.cages[number].stocked_on
  live lines = by_stretch(books.days[number]).map(stretch => line_of(stretch, number, @stocked_on))
  live columns = [
    column("until", "Until", cell_class: "card-top"),
    column("days", "Days"),
    column("feed_type", "Feed type"),
    column("weight", "Fish"),
    column("deaths", "Died"),
    column("harvested", "Harvested"),
    column("feed", "Feed"),
    column("growth", "Growth"),
    column("ratio", "Feed per kg", cell_class: "ratio"),
    data_table.actions_column("Sample", width: 96),
  ]
  live table = data_table.table(@lines, line => "{line.until}", @columns, default_sort: "-until")

  fn put_back(sample: Sample) {
    kept_strikes.put_back(on_show.id, number, sample)

    // Its row may be on another of the table's pages.
    place = @table.matching_rows().find_where(line => line.last_day == sample.day)
    if place is some(row) and @table.page_size is some(size) {
      @table.show(@table.shown_query.with_page(row / size + 1))
    }

    Window.focus(strike_out_id(sample.day))
  }

  <StruckOutList number={number} on.put_back={put_back(value)}/>
  <data_table.Table table={@table} label="Weighings" class="weighings" cell={Cell}/>
  if @table.page_count > 1 { <data_table.Footer table={@table}/> }
}

view Cell(line: Line, field: Text) {
  about = if line.is_projected { "≈ " } else { "" }

  match field {
    "until" => "{words.date(line.until)}"
    "days" => "{line.days}"
    "feed_type" => <div>
      for feed in line.named_feeds {
        <div class="feed-{feed}"><span class="pellet"></span>" {books.feeds[feed]}"</div>
      }
    </div>
    "weight" => "{about}{words.fish_weight(line.weight)}"
    "deaths" => "{line.deaths.with_commas()}"
    "harvested" => "{line.harvested.with_commas()}"
    "feed" => "{words.kilos(line.feed)}"
    "growth" => "{about}{words.kilos(line.growth / 1000)}"
    "actions" => if not line.is_projected {
      <button
        id={strike_out_id(line.last_day)}
        class="small"
        aria-label="Strike out the sample of {words.date(line.until)}"
        on.click={strike_out(line)}
      >
        "Strike out"
      </button>
    }
    else => if line.is_projected {
      <span class="badge">"Projected"</span>
    } else {
      "{words.ratio(line.ratio)}"
    }
  }
}
