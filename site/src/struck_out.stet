// Shows which samples are struck out.
import ./books
import ./farm
import ./logbook { Sample }
import ./sheet_links { CageNames }
import ./words

pub fn put_back_id(day: Int) -> HtmlName { "put-back-{day}" }

pub view StruckOutList(number: Int, on.put_back: Sample) {
  live samples = books.struck_out[number]

  if not @samples.is_empty() {
    <section class="struck-out" aria-label="Struck out">
      <h4>"Struck out"</h4>
      <p class="hint">"These count as never taken, and “Save records” leaves them out."</p>
      <ul>
        for sample in @samples key sample.day {
          date = words.date(farm.date_of(books.cages[number].stocked_on + sample.day))
          <li>
            <span>{date}</span>
            <b>{words.fish_weight(sample.weight)}</b>
            <button
              id={put_back_id(sample.day)}
              class="small"
              aria-label="Put back the sample of {date}"
              on.click={on.put_back(sample)}
            >
              "Put back"
            </button>
          </li>
        }
      </ul>
    </section>
  }
}

// The line under the ranking.
pub view StruckOutNote() {
  live count = books.struck_out.sum(samples => samples.size)
  live named = books.numbers.filter(cage => not books.struck_out[cage].is_empty())

  if @count > 0 {
    <p class="hint struck-out-note">
      "{@count.with_noun("sample is", "samples are")} struck out, in "
      <CageNames cages={@named} id="struck-out-in"/>
    </p>
  }
}
