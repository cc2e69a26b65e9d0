// Buttons in a line of text that open a cage's sheet.
import ./books
import ./choices

// Closing the sheet gives the focus back to the button, which it finds by `id`.
pub view SheetLink(cage: Int, id: HtmlName, children: view()) {
  <button id={id} class="link" on.click={choices.open(cage, id)}>children()</button>
}

// Ends a sentence with these cages' names, each of which opens its sheet and is followed by its
// `detail`. Their ids begin with `id`.
pub view CageNames(cages: List<Int>, id: HtmlName, detail: view(Int) = view(_) {}) {
  for at, cage in cages key cage {
    <SheetLink cage={cage} id="{id}-{cage}">{books.cages[cage].name}</SheetLink>
    detail(cage)
    if at == cages.size - 1 { "." } else { ", " }
  }
}
