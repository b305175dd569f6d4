// The count of the specimens that have been on a player's screen.
import json { Json }
import ./specimen { Family, Hue, Pattern, Specimen }

pub const family_count = 540

// Each family has a byte, with a bit for each of its specimens. This is saved at every slide, so it
// has to be small, and since it never grows, storage that fills up later still has room for it.
pub data Seen { families: List<u8> } where families.size == family_count
pub Seen is Json

pub fn Seen.new() -> Seen {
  claim every specimen: Specimen { not result.has(specimen) }

  Seen { families: List.filled(family_count, u8(0)) }
}

fn byte_of(family: Family) -> Int {
  (Int(family.form) * Hue.all.size + Int(family.hue)) * Pattern.all.size + Int(family.pattern)
}

fn bit_of(specimen: Specimen) -> u8 {
  u8(1) << (4 * Int(specimen.outline) + 2 * Int(specimen.color) + Int(specimen.markings))
}

pub fn Seen.has(self, specimen: Specimen) -> Bool {
  (@families[byte_of(specimen.family)] & bit_of(specimen)) != 0
}

pub fn Seen.add(edit self, specimen: Specimen) {
  // Nothing is ever forgotten, and no other specimen is used up.
  claim every other: Specimen { @has(other) == (other == specimen or (old self).has(other)) }

  @families[byte_of(specimen.family)] |= bit_of(specimen)
}

pub fn Seen.add_all(edit self, other: Seen) {
  claim every specimen: Specimen {
    @has(specimen) == ((old self).has(specimen) or other.has(specimen))
  }

  @families = List.filled_by(family_count, at => @families[at] | other.families[at])
}

// The saved count, with what a tab has shown and couldn't save.
pub fn Seen.adding(self, unsaved: Seen) -> Seen {
  claim every specimen: Specimen {
    result.has(specimen) == (@has(specimen) or unsaved.has(specimen))
  }

  var both = self
  both.add_all(unsaved)
  both
}
