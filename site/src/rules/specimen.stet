// What a specimen is, and what makes another one its close cousin.
import json { Json }

pub type Kind = shell | beetle | seedpod

pub table Form | kind: Kind {
  coil         | :shell
  turret       | :shell
  scallop      | :shell
  conch        | :shell
  tusk         | :shell
  ladybird     | :beetle
  stag         | :beetle
  longhorn     | :beetle
  weevil       | :beetle
  scarab       | :beetle
  bean         | :seedpod
  poppy        | :seedpod
  samara       | :seedpod
  star         | :seedpod
  acorn        | :seedpod
}

pub Form is Json

pub type Hue = red | yellow | green | blue | purple | earth
pub Hue is Json
pub type Pattern = spots | bands | stripes | zigzags | rings | tiles
pub Pattern is Json

// Every form, hue and pattern comes in two varieties, which are alike but can be told apart.
pub type Variety = first | second
pub Variety is Json

// The specimens of one family differ only in their varieties.
pub data Family { form: Form, hue: Hue, pattern: Pattern }
pub Family is Json

pub data Specimen { family: Family, outline: Variety, color: Variety, markings: Variety }
pub Specimen is Json

pub fn all_families() -> List<Family> {
  claim every family: Family { result.has(family) }

  Form.all.flat_map(form => {
    Hue.all.flat_map(hue => Pattern.all.map(pattern => Family { form, hue, pattern }))
  })
}

pub fn members_of(family: Family) -> List<Specimen> {
  claim every specimen: Specimen { result.has(specimen) == (specimen.family == family) }

  Variety.all.flat_map(outline => {
    Variety.all.flat_map(color => {
      Variety.all.map(markings => Specimen { family, outline, color, markings })
    })
  })
}

// The one thing that sets a cousin apart.
pub type Feature = outline | color | markings
pub Feature is Json

table other(variety: Variety) -> Variety {
  :first  => :second
  :second => :first
}

pub fn Specimen.cousin(self, feature: Feature) -> Specimen {
  claim result.family == @family
  claim (result.outline != @outline) == (feature == :outline)
  claim (result.color != @color) == (feature == :color)
  claim (result.markings != @markings) == (feature == :markings)

  match feature {
    :outline => Specimen { ..self, outline: other(@outline) }
    :color => Specimen { ..self, color: other(@color) }
    :markings => Specimen { ..self, markings: other(@markings) }
  }
}

// Each of a pair is the other's cousin, so neither can be recognized as the altered one.
pub proof fn cousins_are_mutual(specimen: Specimen, feature: Feature) {
  claim specimen.cousin(feature).cousin(feature) == specimen
}

// These decorate the first screen, so their families are kept out of every lesson.
pub const on_display: List<Specimen> = [
  exhibit(:ladybird, :red, :spots, :first),
  exhibit(:coil, :earth, :bands, :second),
  exhibit(:stag, :blue, :rings, :first),
  exhibit(:poppy, :green, :stripes, :first),
  exhibit(:longhorn, :yellow, :zigzags, :first),
  exhibit(:scallop, :red, :zigzags, :first),
  exhibit(:conch, :purple, :spots, :second),
  exhibit(:star, :red, :spots, :second),
  exhibit(:turret, :blue, :tiles, :second),
  exhibit(:scarab, :green, :bands, :second),
]

fn exhibit(form: Form, hue: Hue, pattern: Pattern, variety: Variety) -> Specimen {
  family = Family { form, hue, pattern }
  Specimen { family, outline: variety, color: variety, markings: variety }
}
