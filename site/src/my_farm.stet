// The reader's own records, once they've been opened.
import router
import ./farm { Farm }
import ./records
import ./rows { Refusal }

// `edition` tells one file that's opened from the next, even if they're alike.
pub data Opened { file_name: Text, farm: Farm, edition: Int }

pub var opened: Opened? = none
var editions = 0

// Why the latest file wasn't opened.
pub var problem: Text? = none

pub live is_asked_for = router.query("farm") == "mine"

// The largest farm takes about 3 MB, and a file of gigabytes would stop the page.
const max_megabytes = 50

pub action open(file: File) {
  queue if running

  name = Files.name(file)
  read = records.read(await text_of(file)) catch refusal {
    @problem = "{name} wasn't opened. {refusal.reason}"
    return
  }

  @editions += 1
  (@opened, @problem) = (Opened { file_name: name, farm: read, edition: @editions }, none)
  if not @is_asked_for { router.push("?farm=mine") }
}

fn text_of(file: File) -> Text fails Refusal {
  if Files.size(file) > max_megabytes * 1_000_000 {
    fail Refusal { reason: "It's over {max_megabytes} MB." }
  }

  bytes = await Files.read_bytes(file) else fail Refusal { reason: "It couldn't be read." }
  rows.text_of(bytes)
}

pub fn dismiss_problem() { @problem = none }
