// How well the paper covers the toy.
import ./pose { lies_on }
import ./slits { slit_starts }
import ./toy { Face }
import ./wrapping { Wrapping, is_loose }

pub data Tally {
  bare: List<Face>,
  doubled: List<Face>,  // These faces have two layers or more.
  loose_squares: Int,
}

pub fn Tally.of(wrapping: Wrapping) -> Tally {
  claim every face: Face {
    result.bare.has(face) == (wrapping.toy.outside.has(face) and not is_covered(wrapping, face))
  }

  claim result.doubled == wrapping.toy.outside.filter(face => layers(wrapping, face) >= 2)
  claim result.loose_squares
    == wrapping.sheet.squares.keys().count(square => is_loose(wrapping, square))

  // The present is wrapped exactly when every outside face has at least one layer.
  claim result.is_wrapped() == hides_all_wood(wrapping)

  Tally {
    bare: wrapping.toy.outside.filter(face => layers_on(wrapping, face) == 0),
    doubled: wrapping.toy.outside.filter(face => layers_on(wrapping, face) >= 2),
    loose_squares: wrapping.sheet.squares.count(square => not wrapping.is_on_wood(square)),
  }
}

pub fn Tally.is_wrapped(self) -> Bool { @bare.is_empty() }

pub spec fn is_covered(wrapping: Wrapping, face: Face) -> Bool {
  any _, pose in wrapping.poses { lies_on(pose, face) }
}

pub spec fn hides_all_wood(wrapping: Wrapping) -> Bool {
  every face in wrapping.toy.outside { is_covered(wrapping, face) }
}

spec fn layers(wrapping: Wrapping, face: Face) -> Int {
  wrapping.poses.values().count(pose => lies_on(pose, face))
}

pub fn layers_on(wrapping: Wrapping, face: Face) -> Int {
  claim (result == 0) == not is_covered(wrapping, face)
  claim result == layers(wrapping, face)

  center = face.center()
  wrapping.poses.count((_, pose) => pose.center == center)
}

pub table Star | label: Str {
  wrapped      | "No wood shows"
  tidy         | "No flap left loose"
  thrifty      | "No more slits than par"
}

pub spec fn earns(wrapping: Wrapping, par: Int, star: Star) -> Bool {
  hides_all_wood(wrapping) and match star {
    :wrapped => true
    :tidy => every square in wrapping.sheet.squares { not is_loose(wrapping, square) }
    :thrifty => slit_starts(wrapping.sheet.cuts).size <= par
  }
}

pub fn stars_for(wrapping: Wrapping, par: Int) -> List<Star> {
  // Nothing is awarded while any wood shows.
  claim result.is_empty() == any face in wrapping.toy.outside { not is_covered(wrapping, face) }
  claim result == Star.all.filter(star => earns(wrapping, par, star))

  tally = Tally.of(wrapping)
  if not tally.is_wrapped() { return [] }
  var stars: List<Star> = [:wrapped]
  if tally.loose_squares == 0 { stars.push(:tidy) }
  if wrapping.sheet.slit_count() <= par { stars.push(:thrifty) }
  stars
}
