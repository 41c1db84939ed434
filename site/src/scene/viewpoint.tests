import ../rules/orders { Grade }
import ../rules/presents { Present }

test "every face of every giraffe can be brought into view" {
  toy = each(Present.all).puzzle().toy
  for face in toy.outside {
    expect is_in_plain_sight(toy, face, showing(toy, face, Orbit {}))
  }
}

test "so can every face of every walk-in" {
  for figure in each(Grade.all).figures() {
    toy = figure.toy()
    for face in toy.outside {
      expect is_in_plain_sight(toy, face, showing(toy, face, Orbit {}))
    }
  }
}
