import ../rules/jobs { Job }
import ../rules/orders { Grade }
import ../rules/presents { Present }
import ../rules/space { Point }

test "every face of every giraffe can be brought into view" {
  toy = each(Present.all).puzzle().toy
  for face in toy.outside {
    expect is_in_plain_sight(toy, face, showing(toy, face, Orbit {}))
  }
}

test "every face of every walk-in can be brought into view" {
  for figure in each(Grade.all).figures() {
    toy = figure.toy()
    for face in toy.outside {
      expect is_in_plain_sight(toy, face, showing(toy, face, Orbit {}))
    }
  }
}

test "the zoom is kept if the face is clear, and otherwise goes out just far enough" {
  face = Face { cube: Point { x: 0, y: 2, z: 0 }, normal: :south }
  (ball, size) = (Focus { center: Vector {}, radius: 3.0 }, Spot { x: 900.0, y: 600.0 })
  awning = Area { left: 0.0, top: 0.0, right: 900.0, bottom: 42.0 }
  near = Orbit { yaw: 0.0, pitch: 0.0, zoom: 1.1 }
  expect fitting(Picture { size, hidden: [] }, ball, face, near) == near

  // At a zoom of 1, the face's top is 50 pixels from the picture's.
  fitted = fitting(Picture { size, hidden: [awning] }, ball, face, near)
  expect 0.95 <= fitted.zoom <= 1.0 and fitted == Orbit { ..near, zoom: fitted.zoom }
}

test "every face of any toy fits a picture of any size" (
  job: Job,
  width: u8,
  height: u8,
  zoom: u8,
) {
  set_time_limit(3m)
  puzzle = job.puzzle()
  size = Spot { x: 250.0 + 6.0 * F64(width), y: 180.0 + 4.0 * F64(height) }
  awning = Area { left: 0.0, top: 0.0, right: size.x, bottom: 26.0 }
  ball = Focus.on(if zoom % 2 == 0 { puzzle.start() } else { puzzle.solved() })
  for face in puzzle.toy.outside {
    angle = showing(puzzle.toy, face, Orbit { zoom: 2.5 - F64(zoom) / 128.0 })
    lens = Camera(fitting(Picture { size, hidden: [awning] }, ball, face, angle), ball, size)
    Frame { center, across, down } = Frame.of(Pose.on(face))
    for (a, b) in [(0.5, 0.5), (0.5, -0.5), (-0.5, 0.5), (-0.5, -0.5)] {
      Spot { x, y } = lens.spot_of(center.plus(across, times: a).plus(down, times: b))
      expect 0.0 < x < size.x and 26.0 < y < size.y
    }
  }
}
