// The logbook in the browser's storage, and what the player is told when it can't be saved. Only
// this file knows that a tab can fall out of step with what's stored.
import json
import storage
import tab
import widgets/toasts
import ./rules/logbook { Logbook }
import ./rules/seen { Entry }
import ./words

// Players' logbooks are already saved under this name.
const storage_key = "progress"

// The slot's own notice shows only when saves begin to fail, and not for each one.
live slot = storage.slot(storage_key, Logbook(), shows_notice: false)
pub live logbook = @slot.value
pub live is_unreadable = @slot.is_unreadable

// Once a save has failed, the slot stops following other tabs, and won't save over their work. So
// these keep what was stored at that failure, and what's stored now.
var stored_at_failure: Text? = none
var stored_now: Text? = none
live is_overtaken = @slot.has_failed and @stored_now != @stored_at_failure

// An overtaken tab still has to know which caves the others have shown. In any other tab, `logbook`
// has those, and this is empty.
live elsewhere = match @stored_now {
  some(text) if @is_overtaken => json.try_decode<Logbook>(text) else Logbook()
  else => Logbook()
}

live other_tabs = storage.watch(storage_key, on.outside_change: catch_up())

// The first screen has to know what's been seen before the player climbs down.
task catch_up_on_waking {
  run while tab.visible

  catch_up()
}

// A tab that was asleep may not have heard of another's save.
pub fn newest_logbook() -> Logbook {
  catch_up()
  @logbook
}

// This is for the screen, so it goes by what the tab has heard.
pub fn is_seen(seed: u32) -> Bool { seen.is_seen(seed, @logbook, @elsewhere) }

pub fn first_unseen(drawn: u32) -> u32 {
  catch_up()
  seen.first_unseen(drawn, @logbook, @elsewhere)
}

// Returns whether it's a trip that counts.
pub fn enter(entry: Entry) -> Bool {
  catch_up()
  theirs = @elsewhere
  change(own => seen.enter(entry, edit own, theirs))
}

fn catch_up() {
  @slot.read_again()
  if not @slot.has_failed { return }
  was_overtaken = @is_overtaken
  @stored_now = Storage.get(:local, storage_key)
  if @is_overtaken != was_overtaken { warn() }
}

// A change that can't be saved still holds in this tab, and the next save includes it.
pub fn change<R: Owned>(make_change: pure fn(edit Logbook) -> R) -> R {
  had_failed = @slot.has_failed
  answer = @slot.change(make_change)
  if @slot.has_failed {
    @stored_now = Storage.get(:local, storage_key)
    if not had_failed { @stored_at_failure = @stored_now }
    warn()
  } else {
    warn.stop()
  }

  answer
}

// Stopping this takes its toast away, which only works for a toast that has a button of its own.
// So the plain notice gets a Dismiss button, and style.css hides the × of a toast of that kind.
action warn() {
  restart if running

  if not @is_overtaken {
    _ = await toasts.show_with_button(words.not_saved, "Dismiss", kind: :error, duration: 0s)
  } else if await toasts.show_with_button(words.overtaken, "Reload", kind: :warning, duration: 0s) {
    Nav.reload()
  }
}
