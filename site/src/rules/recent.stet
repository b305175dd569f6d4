// The families that a player has met lately, in a lesson or on a card, which lessons avoid.
import json { Json }
import ./specimen { Family }

// This is about four standard lessons, and leaves a lesson 350 families to choose from.
const max_families = 180

// The one that was seen last is first.
pub data Recent { families: List<Family> = [] } where families.size <= max_families
pub Recent is Json

pub fn Recent.add(edit self, family: Family) {
  // The others keep their order, and only the oldest is ever dropped.
  claim @families == [family] + (old @families).filter(other => other != family).first_items(179)

  // Looking at the same specimens again and again pushes nothing off the list.
  claim if (old @families).has(family) {
    every met in old @families { @families.has(met) }
  }

  @families.retain(other => other != family)
  @families.insert(0, family)
  @families.truncate(max_families)
}

// Fills any room on the list with the newest of another's families, as its oldest.
pub fn Recent.fill_from(edit self, other: Recent) {
  // None of this list's own is dropped or moved.
  claim @families.starts_with(old @families)
  claim every family in @families { (old @families).has(family) or other.families.has(family) }
  claim @families.size == 180 or every family in other.families { @families.has(family) }

  for family in other.families {
    if @families.size < max_families { @families.push_unique(family) }
  }
}

// The saved list, with the families that a tab has met, or had from a file, and couldn't save.
pub fn Recent.adding(self, met: Recent, offered: Recent) -> Recent {
  var all = self
  for family in reverse met.families { all.add(family) }
  all.fill_from(offered)
  all
}
