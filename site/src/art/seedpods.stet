// The outlines of the seedpods.
import ../rules/specimen { Variety }
import ./geometry { Point, point, polar }
import ./part { Part, on_both_sides }
import ./surface { spindle }

fn stalk(from: Point, to: Point, bend: F64) -> Part {
  :horn(spindle(from, to, [4, 2.2, 2, 2, 3], bend: bend))
}

// Small pointed leaves that spread from one place.
fn sepals(root: Point, length: F64, angles: [F64]) -> List<Part> {
  angles.map(angle => :trim(spindle(root, root.plus(polar(length, angle)), [2, 5.5, 4, 0.5])))
}

pub fn bean(variety: Variety) -> List<Part> {
  widths: List<F64> = match variety {
    :first => [3, 21, 27, 28, 26, 18, 1]
    :second => [3, 23, 28, 24, 14, 25, 30, 25, 14, 23, 27, 20, 1]
  }

  (top, tip) = (point(-34, -64), point(40, 76))
  [
    stalk(top, point(-22, -90), 5),
    Part.horn(spindle(tip, point(54, 88), [2, 1.2, 0], bend: 3)),
    Part.body(spindle(top, tip, widths, bend: -18)),
  ] + sepals(top, 24, [122, 216, 170])
}

pub fn poppy(variety: Variety) -> List<Part> {
  (height, width) = if variety == :first { (88.0, 54.0) } else { (112.0, 38.0) }
  widths = [17, width * 0.88, width, width * 0.94, width * 0.7, 7]
  [stalk(point(0, height), point(8, height + 46), -4)]
    + sepals(point(0, 8), 35, [-68, 68, -46, 46, -23, 23, 0])
    + [
      :body(spindle(point(0, 0), point(0, height), widths)),
      :trim(spindle(point(0, height - 1), point(0, height + 9), [7, 10, 5])),
    ]
}

pub fn samara(variety: Variety) -> List<Part> {
  spread = if variety == :first { 120.0 } else { 150.0 }
  wings = on_both_sides(side => {
    root = point(side * 3, 0)
    heading = polar(1, side * spread)
    [
      :body(spindle(root, root.plus(heading.times(108)), [7, 14, 21, 25, 23, 0], bend: side * 9)),
      :trim(spindle(root, root.plus(polar(33, side * (spread - 12))), [3, 12, 12, 0])),
    ]
  })

  [stalk(point(0, 4), point(7, -40), 5)] + wings
}

pub fn star(variety: Variety) -> List<Part> {
  (arms, width) = if variety == :first { (5, 27.0) } else { (7, 20.0) }
  widths = [0.2, 0.6, 0.95, 1.0, 0.76, 0.32, 0.03].map(share => share * width)
  var parts = [stalk(point(0, 0), point(4, 88), -5)].list()
  for arm in 0..arms {
    tip = polar(98, 360.0 * F64(arm) / F64(arms))
    parts.push(:body(spindle(point(0, 0), tip, widths, bend: 4)))
    parts.push(:horn(spindle(tip.times(0.16), tip.times(0.38), [0, 4, 5.5, 0], bend: 1)))
  }

  parts + [:trim(spindle(point(0, -13), point(0, 13), [0, 12.3, 12.3, 0]))]
}

pub fn acorn(variety: Variety) -> List<Part> {
  (height, width) = if variety == :first { (122.0, 37.0) } else { (90.0, 53.0) }
  nut = [0.88, 1.0, 0.97, 0.76, 0.0].map(share => share * width)
  var parts = [
    stalk(point(0, -24), point(16, -56), 6),
    Part.horn(spindle(point(0, height - 3), point(0, height + 10), [5, 2, 0.5])),
    Part.body(spindle(point(0, 0), point(0, height), nut)),
  ].list()

  // The cup is built in tiers, from its rim up to the stalk.
  for tier, share in [1.1, 1.0, 0.8, 0.5] {
    top = -9.0 * F64(tier)
    widths = [0.3, 0.92, 1.0, 0.94].map(part => part * share * width)
    parts.push(:trim(spindle(point(0, top - 4), point(0, top + 11), widths)))
  }

  parts
}
