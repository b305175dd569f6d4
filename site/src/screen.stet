// Which screen the player has chosen. A lesson that's under way covers the open card, and the open
// card covers the place that it was opened from.
import ./rules/card { Card }

pub type Place = start | gradebook | pool(List<Card>)

pub var place = Place.start
pub var opened_card: Card? = none

pub fn open_card(card: Card) { @opened_card = card }

pub fn close_card() { @opened_card = none }

pub fn open_start() { @place = :start }

pub fn open_gradebook() { @place = :gradebook }

pub fn open_pool(cards: List<Card>) { @place = :pool(cards) }
