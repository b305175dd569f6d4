// The families that a player has met lately, which the next lesson has to avoid.
import json { Json }
import ./specimen { Family }

// This is about four standard lessons, and leaves a lesson 350 families to choose from.
const max_families = 180

// The newest is first.
pub data Recent { families: List<Family> = [] } where families.size <= max_families
pub Recent is Json

pub fn Recent.add(edit self, family: Family) {
  claim @families.first() == family and @families.size == min(old @families.size + 1, 180)

  // Only the oldest is ever dropped.
  claim every at in 1..@families.size { @families[at] == (old @families)[at - 1] }

  @families = [family] + @families.first_items(max_families - 1)
}
