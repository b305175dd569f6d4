// The outlines of the beetles. Their wing cases begin at the origin, and their heads point up.
import ../rules/specimen { Variety }
import ./geometry { Point, point, polar }
import ./part { Part, on_both_sides }
import ./surface { Surface, spindle }

// `wings`, `thorax` and `head` are half-widths. The rest are lengths.
type Build { wings: List<F64>, back: F64, thorax: F64, neck: F64, head: F64, legs: F64 }

pub fn ladybird(variety: Variety) -> List<Part> {
  wings: List<F64> = match variety {
    :first => [22, 47, 57, 59, 55, 43, 0]
    :second => [30, 61, 57, 49, 38, 23, 0]
  }

  build = Build { wings, back: 108, thorax: 31, neck: 22, head: 14, legs: 19 }
  build.antennae(5, 4.5, 9) + build.assemble()
}

pub fn stag(variety: Variety) -> List<Part> {
  (width, back, jaw) = if variety == :first { (31.0, 84.0, 48.0) } else { (42.0, 82.0, 27.0) }
  wings = [0.8, 1.0, 1.0, 0.95, 0.76, 0.0].map(share => share * width)
  build = Build { wings, back, thorax: width * 0.88, neck: 24, head: width * 0.62, legs: 25 }
  jaws = on_both_sides(side => {
    (root, tip) = (point(side * width * 0.4, -36), point(side * 5, -38 - jaw))
    middle = root.toward(tip, 0.5)
    [
      :horn(spindle(middle.plus(point(side * 12, 0)), middle.plus(point(0, -4)), [3, 2, 0])),
      :trim(spindle(root, tip, [5, 4.5, 3, 0], bend: -side * 12)),
    ]
  })

  jaws + build.assemble()
}

pub fn longhorn(variety: Variety) -> List<Part> {
  wings: List<F64> = match variety {
    :first => [21, 26, 26, 26, 26, 23, 0]
    :second => [29, 36, 32, 27, 21, 14, 0]
  }

  build = Build { wings, back: 104, thorax: 17, neck: 25, head: 12, legs: 23 }
  antennae = if variety == :first { build.antennae(13, 10.5, 13) } else { build.antennae(8, 8, 15) }
  antennae + build.assemble()
}

pub fn weevil(variety: Variety) -> List<Part> {
  wings: List<F64> = match variety {
    :first => [17, 27, 39, 47, 41, 0]
    :second => [22, 35, 37, 33, 22, 0]
  }

  build = Build { wings, back: 96, thorax: 19, neck: 27, head: 9, legs: 27 }
  snout = if variety == :first { 40.0 } else { 22.0 }
  [Part.trim(spindle(point(0, -36), point(0, -36 - snout), [5, 3.2, 3, 3, 4.5, 2]))]
    + build.antennae(5, 7, 14)
    + build.assemble()
}

pub fn scarab(variety: Variety) -> List<Part> {
  (width, back) = if variety == :first { (39.0, 86.0) } else { (47.0, 74.0) }
  wings = [0.84, 1.0, 0.98, 0.8, 0.0].map(share => share * width)
  build = Build { wings, back, thorax: width * 0.92, neck: 36, head: 17, legs: 24 }
  crest: List<Part> = match variety {
    :first => on_both_sides(side => {
      [:horn(spindle(point(0, -46), point(side * 14, -88), [5, 3.5, 3, 0], bend: side * 6))]
    })
    :second => [-56.0, -28.0, 0.0, 28.0, 56.0].map(angle => {
      Part.horn(spindle(point(0, -38), point(0, -38).plus(polar(27, angle)), [6, 6, 4, 0]))
    })
  }

  crest + build.assemble()
}

fn Build.assemble(self) -> List<Part> {
  cases = spindle(point(0, 0), point(0, @back), @wings, bow: 0.12)
  thorax = [0.5, 0.9, 1.0, 0.84].map(share => share * @thorax)
  limbs = on_both_sides(side => {
    edge = 0.5 + 0.42 * side
    eye = point(side * @head * 0.88, -@neck - 12)
    leg(point(side * @thorax * 0.8, -@neck * 0.4), @legs * 0.85, side, [68, 22, 48])
      + leg(cases.at(point(edge, 0.16)), @legs * 0.9, side, [84, 140, 112])
      + leg(cases.at(point(edge, 0.42)), @legs * 1.05, side, [120, 172, 144])
      + [:horn(spindle(eye, eye.plus(point(0, 8)), [0, 3.8, 3.8, 0]))]
  })

  limbs + [
    :trim(spindle(point(0, -@neck - 17), point(0, -@neck + 4), [
      0,
      @head * 0.9,
      @head,
      @head * 0.8,
    ])),
    :body(cases),
    :line([point(0, 0), point(0, @back)]),
    :trim(spindle(point(0, -@neck), point(0, 2), thorax)),
  ]
}

// The angles are those of the thigh, the shin and the foot.
fn leg(hip: Point, length: F64, side: F64, angles: [F64]) -> List<Part> {
  knee = hip.plus(polar(length, side * angles[0]))
  ankle = knee.plus(polar(length, side * angles[1]))
  [Part.horn(spindle(hip, knee, [2.5, 3.8, 1.8])), Part.horn(spindle(knee, ankle, [1.5, 1.9, 2]))]
    + jointed(ankle, side * angles[2], 3, length * 0.2, side * 8)
}

fn Build.antennae(self, joints: Int, joint_length: F64, curl: F64) -> List<Part> {
  on_both_sides(side => {
    jointed(point(side * @head * 0.4, -@neck - 14), side * 24, joints, joint_length, side * curl)
  })
}

// A chain of small joints, each of which turns by `curl` degrees.
fn jointed(root: Point, angle: F64, joints: Int, joint_length: F64, curl: F64) -> List<Part> {
  var parts = List<Part>(), from = root
  for joint in 0..joints {
    to = from.plus(polar(joint_length, angle + curl * F64(joint)))
    parts.push(:horn(spindle(from, to, [0.6, 1.1, 1.6, 0.7])))
    from = to
  }

  parts
}
