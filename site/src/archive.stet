// What's kept in the browser between visits.
import storage
import ./rules/card { Card, Gradebook }

live saved_gradebook = storage.slot("gradebook", Gradebook {})
pub live gradebook = @saved_gradebook.value

pub fn file(card: Card) { @saved_gradebook.change(book => book.add(card)) }

pub fn erase_cards() { @saved_gradebook.set(Gradebook {}) }
