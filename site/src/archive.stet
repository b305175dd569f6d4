// What's kept in the browser between visits.
import storage
import ./rules/card { Card, Gradebook }
import ./rules/recent { Recent }
import ./rules/specimen { Family }

live saved_gradebook = storage.slot("gradebook", Gradebook {})
pub live gradebook = @saved_gradebook.value

live saved_recent = storage.slot("recent", Recent {})
pub live recent = @saved_recent.value

pub fn file(card: Card) { @saved_gradebook.change(book => book.add(card)) }

pub fn erase_cards() { @saved_gradebook.set(Gradebook {}) }

pub fn remember(family: Family) { @saved_recent.change(met => met.add(family)) }
