import ../art/colors { coat_color, markings_color }
import ../art/drawing { draw }
import ../rules/specimen { Specimen }
import ../words/names { describe }

pub view Picture(specimen: Specimen) {
  live drawing = draw(specimen)

  (center, reach) = (@drawing.center, @drawing.reach)

  <svg
    class="picture"
    viewBox="{-reach} {-reach} {2 * reach} {2 * reach}"
    role="img"
    aria-label={describe(specimen)}
    style.--coat={coat_color(specimen.family.hue, specimen.color)}
    style.--markings={markings_color(specimen.family.hue)}
  >
    <g transform="rotate({@drawing.tilt}) translate({-center.x} {-center.y})">
      for index, layer in @drawing.layers key index {
        <path class="ink-{layer.ink.name}" d={layer.path}/>
      }
    </g>
  </svg>
}
