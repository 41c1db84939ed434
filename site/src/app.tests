import test_tabs { css, open_tab, wait }

with test_tabs

test "dragging turns the giraffe" {
  tab = open_tab("/")
  wait(100ms)
  stage = css("#stage")
  box = tab.bounding_box(stage)
  (x, y) = (box.width / 2.0 + 30.0, box.height / 2.0)
  before = tab.color_at(stage, x, y)
  expect before.a == 255 and before.r > before.g > before.b
  tab.point_at(stage, x, y)
  tab.pointer_down()
  tab.point_at(stage, x - 300.0, y)
  tab.pointer_up()
  wait(100ms)
  expect tab.color_at(stage, x, y) != before
}

test "the shop opens with a bare calf and a whole sheet" {
  expect open_tab("/").texts(css(".counts dd")) == ["38 of 38", "0", "40", "0 of 4"]
}
