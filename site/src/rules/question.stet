// One surprise question, and the bands into which its gap is sorted.
import json { Json }
import ./specimen { Feature, Specimen }

// The number of slides between a specimen and the question about it. Other questions count.
pub type Gap = Int where 0 <= it <= 29

// Each band is twice as wide as the one before, since forgetting is fastest at first.
pub table Band | shortest: Gap | longest: Gap {
  fresh        | 0             | 1
  recent       | 2             | 5
  older        | 6             | 13
  distant      | 14            | 29
}

pub table band_of(gap: Gap) -> Band {
  0..=1  => :fresh
  2..=5  => :recent
  6..=13 => :older
  else   => :distant
}

claim every gap: Gap {
  every band: Band {
    (band_of(gap) == band) == (band.shortest <= gap <= band.longest)
  }
}

pub type Side = left | right
pub Side is Json

// `side` is where the studied specimen stands. Its cousin, which differs in `feature`, has the
// other.
pub data Question { specimen: Specimen, feature: Feature, gap: Gap, side: Side }
pub Question is Json

pub fn Question.band(self) -> Band {
  claim result.shortest <= @gap <= result.longest

  band_of(@gap)
}

pub fn Question.cousin(self) -> Specimen {
  claim result.family == @specimen.family
  claim (result.outline != @specimen.outline) == (@feature == :outline)
  claim (result.color != @specimen.color) == (@feature == :color)
  claim (result.markings != @specimen.markings) == (@feature == :markings)

  @specimen.cousin(@feature)
}

pub fn Question.shown_on(self, side: Side) -> Specimen {
  claim (result == @specimen) == (side == @side)
  claim result == @specimen or result == @cousin()

  if side == @side { @specimen } else { @cousin() }
}

pub type Identity = secret | original | cousin

// All that the screen is told about one of a pair.
pub data Candidate { key side: Side, specimen: Specimen, identity: Identity, is_picked: Bool }

pub fn Question.candidates(self, picked: Side?) -> List<Candidate> {
  claim result.size == 2 and result[0].side == :left and result[1].side == :right
  claim every candidate in result {
    candidate.specimen == @shown_on(candidate.side)
      and candidate.is_picked == (picked == candidate.side)
      and (candidate.identity == :secret) == (picked is none)
      and (candidate.identity == :original)
        == (picked is not none and candidate.specimen == @specimen)
  }

  Side.all.map(side => {
    identity: Identity = if picked is none {
      :secret
    } else if side == @side {
      :original
    } else {
      :cousin
    }

    Candidate { side, specimen: @shown_on(side), identity, is_picked: picked == side }
  })
}

// Until the pick, a pair would look just the same if its other specimen were the right answer.
pub proof fn keeps_its_answer(question: Question, gap: Gap, other_side: Side) {
  require other_side != question.side

  spec reversed = Question { ..question, specimen: question.cousin(), gap, side: other_side }
  claim question.candidates(none) == reversed.candidates(none)
}
