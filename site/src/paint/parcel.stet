// Paints the toy and its paper in three dimensions.
import browser
import ../rules/sheet { Square }
import ../rules/tools { Preview }
import ../rules/toy { Toy }
import ../scene/camera { Camera }
import ../scene/tiles { Tile }
import ../scene/vector { Vector }
import ./brush { Pen }
import ./look { Look }
import ./marks
import ./paper
import ./trimmings { Trimming }
import ./wood { Anatomy }

pub fn paint(pen: Pen, camera: Camera, tiles: [Tile], look: Look, preview: Preview) {
  anatomy = Anatomy.of(look.wrapping.toy)
  paint_shadow(pen, camera, look.wrapping.toy)
  var waiting =
    trimmings_shown(look, anatomy).sorted_by(trimming => -trimming.nearness(camera, anatomy))
  for tile in tiles {
    while waiting.last() is some(next) and next.nearness(camera, anatomy) < tile.nearness {
      next.paint(pen, camera, anatomy)
      _ = waiting.pop()
    }

    brush.inside(pen, tile, () => {
      paint_tile(pen, tile, look, anatomy)
      mark_tile(pen, tile, look, preview)
    })
  }

  for trimming in reverse waiting { trimming.paint(pen, camera, anatomy) }
}

// The horns and the tail are felt, so they lie flat once there's paper over them.
fn trimmings_shown(look: Look, anatomy: Anatomy) -> List<Trimming> {
  if look.tally.is_wrapped() { return [:bow] }
  [Trimming.horns, :tail].filter(trimming => look.tally.bare.has(trimming.face(anatomy)))
}

fn paint_tile(pen: Pen, tile: Tile, look: Look, anatomy: Anatomy) {
  match tile.subject {
    :wood(face) => wood.paint_face(pen, tile, look.wrapping.toy, anatomy, face)
    :paper(square) => paint_paper(pen, tile, look, square)
    :ghost => {
      brush.wash(pen, "rgb(255 255 255 / 0.3)")
      brush.border(pen, "rgb(20 90 110 / 0.6)", 0.018)
    }
  }
}

fn mark_tile(pen: Pen, tile: Tile, look: Look, preview: Preview) {
  match tile.subject {
    :wood(face) => marks.mark_face(pen, look, preview, face)
    :paper(square) => {
      if preview.face?.center() == look.wrapping.poses[square].center { marks.light_face(pen) }

      // A finished parcel shows only its stripes, and leaves the other marks to the mat.
      if look.tally.is_wrapped() and look.layers[square] > 0 { return }
      marks.mark_square(pen, look, preview, square)
    }
    :ghost => {}
  }
}

// Loose paper is see-through, so that it never hides the toy.
fn paint_paper(pen: Pen, tile: Tile, look: Look, square: Square) {
  if look.layers[square] == 0 {
    brush.wash(pen, "rgb(255 255 255 / 0.3)")
    pen.global_alpha = 0.3
  }

  paper.paint_print(pen, tile, look.print, square)
  pen.global_alpha = 1
  brush.border(pen, "rgb(60 30 40 / 0.3)", 0.012)
}

fn paint_shadow(pen: Pen, camera: Camera, toy: Toy) {
  if camera.toward_eye.y <= 0.02 { return }
  for cube in toy.cubes.filter(cube => cube.y <= 1) {
    center = camera.spot_of(Vector { ..Vector.at(cube), y: -0.5 })
    pen.save()
    pen.translate(center.x, center.y)
    pen.scale(camera.scale, camera.scale * camera.toward_eye.y)
    blur = pen.create_radial_gradient(0, 0, 0.3, 0, 0, 1.7)
    blur.add_color_stop(0, "rgb(20 60 60 / 0.17)")
    blur.add_color_stop(1, "rgb(20 60 60 / 0)")
    pen.fill_style = blur
    pen.fill_rect(-2, -2, 4, 4)
    pen.restore()
  }
}
