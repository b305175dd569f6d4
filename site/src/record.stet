// The one way that the page writes to the browser's storage.
import json { Json }
import storage

// What's saved under `key`, and beside it what this tab has added but couldn't save. That's
// `nothing` while all is saved, and `combine` adds it to the saved value.
//
// A slot whose save fails holds on to what it was given, and stops hearing other tabs. So `reader`,
// which is a slot with the same key, is never written to. The caller makes it, since Stet only
// checks that old saves still open if a slot's key is spelled out where the slot is made.
pub helper record<T: Json + Copy + Owned, Unsaved: Copy + Owned + Equal>(
  key: Str,
  reader: storage.slot<T>,
  nothing: Unsaved,
  combine: fn(T, Unsaved) -> T,
) {
  // This shows Stet's notice if a save fails. It holds plain text, since a slot skips a save that
  // matches its value, and damaged text may read as the very value that should replace it.
  live writer = storage.slot(key, "", from_text: as_found, to_text: as_given)

  pub var unsaved = nothing
  pub live is_waiting = @unsaved != nothing
  pub live saved = reader.value
  pub live is_unreadable = reader.is_unreadable

  // What would be saved if there were room.
  pub live value = combine(@saved, @unsaved)

  // A tab that's frozen doesn't hear what the others save.
  pub fn read_again() { reader.read_again() }

  // Adds to whatever is saved at this moment. Returns false if the addition has to wait for room.
  pub fn add(change: fn(edit Unsaved)) -> Bool {
    read_again()
    change(edit @unsaved)
    save(@value)
  }

  pub fn retry() {
    if not @is_waiting { return }
    read_again()
    _ = save(@value)
  }

  // `whole` takes the place of what's saved and of what's unsaved. Returns false, and changes
  // nothing, if the browser won't take it.
  pub fn save(whole: T) -> Bool {
    text = json.encode(whole)
    if Storage.get(:local, key) != text {
      @writer.set(text)
      if @writer.has_failed { return false }
    }

    @unsaved = nothing
    read_again()
    true
  }

  pub fn set_unsaved(left_over: Unsaved) { @unsaved = left_over }

  // This works even when storage is full. An older version of the page may have left a copy under
  // the second key.
  pub fn clear() {
    for suffix in ["", ".replaced"] { _ = Storage.set(:local, "{key}{suffix}", none) }
    @unsaved = nothing
    read_again()
  }
}

fn as_found(text: Str) -> Text? { text }

fn as_given(text: Text) -> Text { text }
