// The logbook in the browser's storage, and what the player is told when it can't be saved.
import storage
import tab
import widgets/toasts
import ./rules/progress { Progress }

// The slot's own notice shows only when saves begin to fail, and not for each one.
live slot = storage.slot("progress", Progress(), shows_notice: false)
pub live record = @slot.value
pub live is_unreadable = @slot.is_unreadable

// A tab that was asleep may not have heard of another's save.
pub fn newest_record() -> Progress {
  @slot.read_again()
  @record
}

// The first screen has to know what's been seen before the player climbs down.
task catch_up_on_waking {
  run while tab.visible

  @slot.read_again()
}

// A change that can't be saved still holds in this tab, and the next save includes it.
pub fn change<R: Owned>(make_change: pure fn(edit Progress) -> R) -> R {
  answer = @slot.change(make_change)
  if @slot.has_failed { warn() } else { warn.stop() }
  answer
}

action warn() {
  restart if running

  // Only a toast with a button of its own can be taken back.
  _ = await toasts.show_with_button(
    "Your changes couldn't be saved on this device.",
    "Dismiss",
    kind: :error,
    duration: 0s,
  )
}
