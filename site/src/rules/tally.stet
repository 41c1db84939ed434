// How well the paper covers the toy.
import ./pose { lies_on }
import ./toy { Face }
import ./wrapping { Wrapping }

pub data Tally {
  bare: List<Face>,
  doubled: List<Face>,  // These faces have two layers or more.
  loose_squares: Int,
}

pub fn Tally.of(wrapping: Wrapping) -> Tally {
  claim every face: Face {
    result.bare.has(face) == (wrapping.toy.outside.has(face) and not is_covered(wrapping, face))
  }

  // The present is wrapped exactly when every outside face has at least one layer.
  claim result.is_wrapped() == every face in wrapping.toy.outside { is_covered(wrapping, face) }

  Tally {
    bare: wrapping.toy.outside.filter(face => layers_on(wrapping, face) == 0),
    doubled: wrapping.toy.outside.filter(face => layers_on(wrapping, face) >= 2),
    loose_squares: wrapping.sheet.squares.count(square => not wrapping.is_on_wood(square)),
  }
}

pub fn Tally.is_wrapped(self) -> Bool { @bare.is_empty() }

spec fn is_covered(wrapping: Wrapping, face: Face) -> Bool {
  any _, pose in wrapping.poses { lies_on(pose, face) }
}

pub fn layers_on(wrapping: Wrapping, face: Face) -> Int {
  claim (result == 0) == not is_covered(wrapping, face)

  center = face.center()
  wrapping.poses.count((_, pose) => pose.center == center)
}

pub table Star | label: Str {
  wrapped      | "No wood shows"
  tidy         | "No flap left loose"
  thrifty      | "No more slits than par"
}

pub fn stars_for(wrapping: Wrapping, par: Int) -> List<Star> {
  // Nothing is awarded while any wood shows.
  claim result.is_empty() == any face in wrapping.toy.outside { not is_covered(wrapping, face) }

  tally = Tally.of(wrapping)
  if not tally.is_wrapped() { return [] }
  var stars: List<Star> = [:wrapped]
  if tally.loose_squares == 0 { stars.push(:tidy) }
  if wrapping.sheet.slit_count() <= par { stars.push(:thrifty) }
  stars
}
