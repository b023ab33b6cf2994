// What the plan and the pin have in common, as things that the browser keeps.
import json { Json }
import storage
import widgets/toasts

// Saves to a slot, and gives the warning the first time that the browser can't.
pub helper saver<T: Json + Copy + Owned>(slot: storage.slot<T>, warning: Str) {
  var has_warned = false

  pub fn save(value: T) {
    slot.set(value)
    if slot.has_failed and not @has_warned {
      @has_warned = true
      warn(warning)
    }
  }
}

// These are said only once, so they stay until they're dismissed.
pub fn warn(text: Str) { toasts.show(text, kind: :warning, duration: 0s) }
