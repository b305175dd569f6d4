// One surprise question, and the bands into which its gap is sorted.
import json { Json }
import ./specimen { Feature, Specimen }

// The number of slides between a specimen and the question about it. Other questions count.
pub type Gap = Int where 0 <= it <= 29

// Each band is twice as wide as the one before, since forgetting is fastest at first.
pub table Band | shortest: Gap | longest: Gap {
  fresh        | 0             | 1
  recent       | 2             | 5
  older        | 6             | 13
  distant      | 14            | 29
}

pub table band_of(gap: Gap) -> Band {
  0..=1  => :fresh
  2..=5  => :recent
  6..=13 => :older
  else   => :distant
}

claim every gap: Gap {
  every band: Band {
    (band_of(gap) == band) == (band.shortest <= gap <= band.longest)
  }
}

pub type Side = left | right
pub Side is Json

// `side` is where the studied specimen stands. Its cousin, which differs in `feature`, has the
// other.
pub data Question { specimen: Specimen, feature: Feature, gap: Gap, side: Side }
pub Question is Json

pub fn Question.band(self) -> Band { band_of(@gap) }

pub fn Question.cousin(self) -> Specimen { @specimen.cousin(@feature) }

pub fn Question.shown_on(self, side: Side) -> Specimen {
  claim (result == @specimen) == (side == @side)
  claim result == @specimen or result == @cousin()

  if side == @side { @specimen } else { @cousin() }
}
