// The table of a cage's feed and growth from each weighing to the next.
import fields
import time
import extra/data_table { column }
import ./books
import ./farm { Cage }
import ./feeds { Feed }
import ./ledger { Day }
import ./stretches { Stretch }
import ./words

data Line {
  until: time.Date,
  is_projected: Bool,
  days: Int,
  // The feeds are sorted by the first one's number. It's text, so that they line up as words do.
  feed_type: Text,
  feeds: List<Feed>,
  weight: Int,
  deaths: Int,
  harvested: Int,
  feed: Int,
  growth: Int,
  ratio: Int?,
}

Line is fields.Fields

fn line_of(stretch: Stretch, stocked_on: Int) -> Line {
  (last, tally) = (stretch.last, stretch.tally)
  Line {
    until: farm.date_of(stocked_on + last.number),
    is_projected: last.is_projected,
    days: tally.days,
    feed_type: "{stretch.feeds[0]}",
    feeds: stretch.feeds,
    weight: last.evening_weight,
    deaths: stretch.deaths,
    harvested: stretch.harvested,
    feed: tally.feed,
    growth: tally.growth,
    // Projected growth is a guess, so a ratio from it would only pass for a finding.
    ratio: if last.is_projected { none } else { tally.ratio() },
  }
}

pub view Weighings(cage: Cage, days: [Day]) {
  live lines = stretches.stretches_of(days).map(stretch => line_of(stretch, cage.stocked_on))
  live columns = [
    column("until", "Until", cell_class: "card-top"),
    column("days", "Days"),
    column("feed_type", "Feed type"),
    column("weight", "Fish"),
    column("deaths", "Died"),
    column("harvested", "Harvested"),
    column("feed", "Feed"),
    column("growth", "Growth"),
    column("ratio", "Feed per kg", cell_class: "ratio"),
  ]
  live table = data_table.table(@lines, line => "{line.until}", @columns, default_sort: "-until")

  <data_table.Table table={@table} label="Weighings" class="weighings" cell={Cell}/>
  if @table.page_count > 1 { <data_table.Footer table={@table}/> }
}

view Cell(line: Line, field: Text) {
  about = if line.is_projected { "≈ " } else { "" }

  match field {
    "until" => "{words.date(line.until)}"
    "days" => "{line.days}"
    "feed_type" => <div>
      for feed in line.feeds {
        <div class="feed-{feed}"><span class="pellet"></span>" {books.feeds[feed]}"</div>
      }
    </div>
    "weight" => "{about}{words.fish_weight(line.weight)}"
    "deaths" => "{line.deaths.with_commas()}"
    "harvested" => "{line.harvested.with_commas()}"
    "feed" => "{words.kilos(line.feed)}"
    "growth" => "{about}{words.kilos(line.growth / 1000)}"
    else => if line.is_projected {
      <span class="badge">"Projected"</span>
    } else {
      "{words.ratio(line.ratio)}"
    }
  }
}
