// What specimens are called, and how they're described to someone who can't see them.
import ../rules/specimen { Family, Feature, Form, Hue, Pattern, Specimen, Variety }

// A name belongs to the whole family, so it gives away nothing about which cousin was shown.
pub fn latin_name(family: Family) -> Text {
  index = Int(family.hue) * Pattern.all.size + Int(family.pattern) + 7 * Int(family.form)
  "{genus(family.form)} {epithets[index % epithets.size]}"
}

pub fn describe(specimen: Specimen) -> Text {
  "{detail(specimen, :outline)}, {detail(specimen, :color)}, with {detail(specimen, :markings)}"
}

pub fn detail(specimen: Specimen, feature: Feature) -> Text {
  match feature {
    :outline => either(outlines(specimen.family.form), specimen.outline)
    :color => either(colors(specimen.family.hue), specimen.color)
    :markings => either(markings(specimen.family.pattern), specimen.markings)
  }
}

fn either(words: (Str, Str), variety: Variety) -> Text {
  if variety == :first { words.0 } else { words.1 }
}

table genus(form: Form) -> Str {
  :coil     => "Gyrella"
  :turret   => "Spirulax"
  :scallop  => "Flabellix"
  :conch    => "Buccinora"
  :tusk     => "Cornicella"
  :ladybird => "Globulina"
  :stag     => "Forcipex"
  :longhorn => "Antennaxa"
  :weevil   => "Nasutella"
  :scarab   => "Volvitor"
  :bean     => "Siliquetta"
  :poppy    => "Crepitula"
  :samara   => "Volitaria"
  :star     => "Stellicarpa"
  :acorn    => "Pileonux"
}

const epithets: List<Text> = """
  fugax obliviosa dubia mirabilis subita improvisa fallax memoranda evanescens
  perplexa modesta superba vagabunda somnolenta curiosa furtiva timida audax
  vespertina matutina lunaris pluvialis borealis insularis montana domestica errans
  elegans ridicula severa jocosa tacita garrula paradoxa incognita professoris
  """.words()
  .list()
  .map(word => "{word}")

table outlines(form: Form) -> (Str, Str) {
  :coil     => ("tightly wound shell", "flaring wound shell")
  :turret   => ("slender turret shell", "stout turret shell")
  :scallop  => ("wide scallop", "narrow scallop")
  :conch    => ("knobbed conch", "long-spined conch")
  :tusk     => ("slim tusk shell", "hooked tusk shell")
  :ladybird => ("round ladybird", "shield-shaped ladybird")
  :stag     => ("long-jawed stag beetle", "short-jawed stag beetle")
  :longhorn => ("straight longhorn beetle", "tapered longhorn beetle")
  :weevil   => ("pear-shaped weevil", "oval weevil")
  :scarab   => ("horned scarab", "crowned scarab")
  :bean     => ("smooth bean pod", "beaded bean pod")
  :poppy    => ("round poppy head", "tall poppy head")
  :samara   => ("spreading winged seed", "drooping winged seed")
  :star     => ("five-pointed pod", "seven-pointed pod")
  :acorn    => ("long acorn", "squat acorn")
}

table colors(hue: Hue) -> (Str, Str) {
  :red    => ("coral", "crimson")
  :yellow => ("lemon", "amber")
  :green  => ("lime", "jade")
  :blue   => ("turquoise", "cobalt")
  :purple => ("orchid", "violet")
  :earth  => ("sand", "chestnut")
}

table markings(pattern: Pattern) -> (Str, Str) {
  :spots   => ("large spots", "fine speckles")
  :bands   => ("broad bands", "paired bands")
  :stripes => ("solid stripes", "broken stripes")
  :zigzags => ("bold zigzags", "fine zigzags")
  :rings   => ("open rings", "eyespots")
  :tiles   => ("checks", "diamonds")
}
