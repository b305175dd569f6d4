// The one way that the page writes to the browser's storage.
import storage

// A slot whose save fails holds on to what it was given, and stops hearing other tabs. So the slot
// that a key is read through is never written to, and what a writer fails to save is the caller's
// to keep.
pub helper writer(key: Str) {
  // This shows Stet's notice if a save fails. It holds plain text, since a slot skips a save that
  // matches its value, and damaged text may read as the very value that should replace it.
  live slot = storage.slot(key, "", from_text: as_found, to_text: as_given)

  // Returns false, and changes nothing, if the browser won't take it.
  pub fn save(text: Str) -> Bool {
    if Storage.get(:local, key) == text { return true }
    @slot.set(text)
    not @slot.has_failed
  }

  // This works even when storage is full. An older version of the page may have left a copy under
  // the second key.
  pub fn clear() {
    for suffix in ["", ".replaced"] { _ = Storage.set(:local, "{key}{suffix}", none) }
  }
}

fn as_found(text: Str) -> Text? { text }

fn as_given(text: Text) -> Text { text }
