// The reader's own records. The browser keeps the file just as it was opened.
import router
import storage
import widgets/dialog
import ./farm { Farm }
import ./kept_strikes
import ./records
import ./rows { Refusal }

// `edition` tells one file that's opened from the next, even if they're alike.
pub data Opened { file_name: Text, farm: Farm, is_kept: Bool, edition: Int }

// The state is `damaged` if the browser has kept something that can't be opened.
pub type State = loading | absent | damaged | opened(Opened)

pub var state = State.loading
var editions = 0

// What went wrong with the latest thing that was tried.
pub var problem: Text? = none

pub live is_asked_for = router.query("farm") == "mine"
pub live can_forget = @is_asked_for and @state is :opened(_) | :damaged

const storage_key = "records"

// The largest farm takes about 3 MB, and a file of gigabytes would stop the page.
const max_megabytes = 50

pub action open(file: File) {
  queue if running

  @problem = none
  name = Files.name(file)
  (text, read) = await contents_of(file) catch refusal {
    @problem = "{name} wasn't opened. {refusal.reason}"
    return
  }

  load.stop()
  is_kept = await Storage.set_file(storage_key, Files.from_bytes(name, "text/csv", text))

  // Otherwise a reload would bring back the file that this one replaced.
  if not is_kept { _ = await Storage.set_file(storage_key, none) }
  kept_strikes.clear_mine()
  show(name, read, is_kept)
  if not @is_asked_for { router.push("?farm=mine") }
}

fn contents_of(file: File) -> (Text, Farm) fails Refusal {
  if Files.size(file) > max_megabytes * 1_000_000 {
    fail Refusal { reason: "It's over {max_megabytes} MB." }
  }

  bytes = await Files.read_bytes(file) else fail Refusal { reason: "It couldn't be read." }
  text = rows.text_of(bytes)
  (text, records.read(text))
}

fn show(take file_name: Text, take farm: Farm, is_kept: Bool) {
  @editions += 1
  @state = :opened(Opened { file_name, farm, is_kept, edition: @editions })
}

task load_at_first { load() }

live other_tabs = storage.watch(storage_key, on.outside_change: load())

action load() {
  restart if running

  match await Storage.get_file(storage_key) {
    :missing => @state = :absent
    :failed(_) => give_up(:absent, "This browser wouldn't let the page look for your records.")
    :found(file) => {
      (_, read) = await contents_of(file) catch refusal {
        return give_up(:damaged, "Your kept records couldn't be opened. {refusal.reason}")
      }

      show(Files.name(file), read, is_kept: true)
    }
  }
}

fn give_up(take outcome: State, reason: Str) {
  @state = outcome
  if @is_asked_for { @problem = reason }
}

pub action ask_to_forget() {
  skip if running

  is_sure = await dialog.confirm(
    "Forget your records?",
    detail: "They'll be removed from this browser. Your own file won't be touched.",
    accept: "Forget",
    is_destructive: true,
  )

  if is_sure { await forget() }
}

pub fn forget() {
  load.stop()
  is_removed = await Storage.set_file(storage_key, none)
  was_never_kept = @state is :opened(mine) and not mine.is_kept
  if not is_removed and not was_never_kept {
    @problem = "The browser wouldn't remove your records, so it still has them."
    return
  }

  kept_strikes.clear_mine()
  @state = :absent
  @problem = none
  router.replace("?farm=1")
  Window.focus("farm-name")
}

pub fn dismiss_problem() { @problem = none }
