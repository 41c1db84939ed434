// What a player does and sees, for the page tests.
import json { Json }
import test_tabs { BrowserTab, TestColor, css, open_tab, wait }
import ./rules/jobs { Job }
import ./rules/moves { Move }
import ./rules/orders { Order }
import ./rules/presents { Present }
import ./rules/wrapping { Wrapping }
import ./scene/aim { Plan }
import ./scene/camera { Camera, Focus, Orbit }
import ./scene/vector { Spot, Vector }

pub const calf = Job.present(:calf)
pub const easy_1 = Job.order(Order { grade: :easy, number: 1 })

pub fn open_shop() -> BrowserTab {
  tab = open_tab("/")
  tab.set_frame_rate(5)
  settle()
  tab
}

pub fn open_shop_at(width: Int, height: Int, pixel_ratio: F64 = 1.0) -> BrowserTab {
  tab = open_shop()
  tab.resize(width, height, pixel_ratio: pixel_ratio)
  settle()
  tab
}

pub fn settle() { wait(1200ms) }

// The bare faces, doubled faces, loose squares and slits.
pub fn counts(tab: BrowserTab) -> List<Text> { tab.texts(css(".counts dd")) }
pub fn says(tab: BrowserTab, words: Str) -> Bool { tab.has_text(css(".advice"), words) }

pub fn is_chosen(tab: BrowserTab, tool: Str) -> Bool {
  tab.attribute(tool, "aria-pressed") == "true"
}

pub fn is_on_screen(tab: BrowserTab, target: Str, width: Int, height: Int) -> Bool {
  box = tab.bounding_box(target)
  0.0 <= box.x <= F64(width) - box.width and 0.0 <= box.y <= F64(height) - box.height
}

fn scroll_down_to_hint(tab: BrowserTab) {
  tab.scroll_by(css(".actions"), 0.0, 5000.0)
  settle()
}

pub fn scroll_to_top(tab: BrowserTab) {
  tab.scroll_by(css("h1"), 0.0, -5000.0)
  settle()
}

pub fn press_at_bottom(tab: BrowserTab, button: Str) {
  scroll_down_to_hint(tab)
  tab.click(button)
  settle()
}

pub fn press_at_top(tab: BrowserTab, key: Str) {
  scroll_to_top(tab)
  tab.press(key)
  settle()
}

fn size_of(tab: BrowserTab, canvas: Str) -> Spot {
  box = tab.bounding_box(css(canvas))
  Spot { x: box.width, y: box.height }
}

// The pixel of the mat that's this many squares across and down a job's sheet.
pub fn on_mat(tab: BrowserTab, across: F64, down: F64, job: Job = calf) -> Spot {
  Plan { corner, scale } = Plan(job.puzzle().sheet, size_of(tab, "#mat"))
  Spot { x: corner.x + across * scale, y: corner.y + down * scale }
}

pub fn point_on_mat(tab: BrowserTab, across: F64, down: F64, job: Job = calf) {
  Spot { x, y } = on_mat(tab, across, down, job: job)
  tab.point_at(css("#mat"), x, y)
}

pub fn mat_color(tab: BrowserTab, across: F64, down: F64, job: Job = calf) -> TestColor {
  Spot { x, y } = on_mat(tab, across, down, job: job)
  tab.color_at(css("#mat"), x, y)
}

pub fn stroke(tab: BrowserTab, from: (F64, F64), to: (F64, F64), job: Job = calf) {
  point_on_mat(tab, from.0, from.1, job: job)
  tab.pointer_down()
  point_on_mat(tab, to.0, to.1, job: job)
  tab.pointer_up()
}

pub fn press_mat(tab: BrowserTab, across: F64, down: F64, job: Job = calf) {
  point_on_mat(tab, across, down, job: job)
  tab.pointer_down()
  tab.pointer_up()
}

pub fn pick_square(tab: BrowserTab, column: Int, row: Int, job: Job = calf) {
  press_mat(tab, F64(column) + 0.5, F64(row) + 0.5, job: job)
}

// The camera through which the stage would show a wrapping, from this orbit.
pub fn stage_camera(tab: BrowserTab, wrapping: Wrapping, orbit: Orbit) -> Camera {
  Camera(orbit, Focus.on(wrapping), size_of(tab, "#stage"))
}

// The pixel of the stage at which a point shows.
pub fn on_stage(
  tab: BrowserTab,
  wrapping: Wrapping,
  x: F64,
  y: F64,
  z: F64,
  orbit: Orbit = Orbit {},
) -> Spot {
  stage_camera(tab, wrapping, orbit).spot_of(Vector { x, y, z })
}

// A drag of this many pixels makes half a turn, and leaves the stage at `far_side`.
pub const half_turn = -349.0
pub const far_side = Orbit { yaw: Orbit {}.yaw + 3.14 }

pub fn stage_color(tab: BrowserTab, spot: Spot) -> TestColor {
  tab.color_at(css("#stage"), spot.x, spot.y)
}

pub fn press_stage(tab: BrowserTab, spot: Spot, drag: F64 = 0.0) {
  tab.point_at(css("#stage"), spot.x, spot.y)
  tab.pointer_down()
  tab.point_at(css("#stage"), spot.x + drag, spot.y)
  tab.pointer_up()
  settle()
}

// Twelve notches go as far as it will.
pub fn zoom_in(tab: BrowserTab, notches: Int = 12) {
  for _ in 0..notches { tab.scroll_by(css("#stage"), 0.0, -100.0) }
  tab.hover(css(".advice"))
}

// Presses the ring on the wood, while the sheet is untouched. Every ring faces south.
pub fn pick_ring(tab: BrowserTab, job: Job = calf) {
  puzzle = job.puzzle()
  Vector { x, y, z } = Vector.at(puzzle.touch.face.cube)
  press_stage(tab, on_stage(tab, puzzle.start(), x, y, z + 0.5))
}

// What picking the Calf's ring should lead to.
pub fn placed_calf() -> Wrapping {
  puzzle = calf.puzzle()
  moves.after(puzzle.start(), :place(puzzle.touch))
}

pub fn cut_penciled_slits(tab: BrowserTab) {
  tab.click("Cut")
  stroke(tab, (7.0, 4.0), (9.0, 4.0))
  stroke(tab, (5.0, 8.0), (1.5, 8.0))
}

// Presses squares in the order in which the paper reaches them, until no wood shows. It goes by
// what the mat shows, where a loose square is pale.
pub fn wrap_the_calf(tab: BrowserTab) {
  pick_ring(tab)
  cut_penciled_slits(tab)
  tab.click("Fold")
  parcel = Present.calf.puzzle().solved()
  for step in parcel.sheet.walk(parcel.pin, _ => true) {
    (column, row) = (step.to().column, step.to().row)
    if not spare_squares.has((column, row)) and is_pale(tab, column, row) {
      pick_square(tab, column, row)
    }
  }
}

pub const spare_squares = [(0, 4), (5, 1)]

fn is_pale(tab: BrowserTab, column: Int, row: Int) -> Bool {
  broad_stripe = if (column + row) % 2 == 0 { 0.2 } else { 0.7 }
  not is_red(mat_color(tab, F64(column) + broad_stripe, F64(row) + broad_stripe))
}

pub fn is_red(color: TestColor) -> Bool { color.a == 255 and color.r > 130 and color.g < 60 }

pub fn is_orange(color: TestColor) -> Bool {
  color.r > 200 and 100 < color.g < 160 and color.b < 60
}

pub fn is_dark(color: TestColor) -> Bool { color.a == 255 and color.r < 70 and color.g < 90 }

pub fn is_golden(color: TestColor) -> Bool {
  color.a == 255 and color.r > color.g and color.g > color.b + 25
}

// Whether a face or a square is lit. That's lighter than bare wood, and has less blue than any
// paper.
pub fn is_yellow(color: TestColor) -> Bool { color.g > 200 and color.g > color.b + 50 }

// A save, as a test writes one. These stand apart from the page's own types, and a field that
// isn't given is left out of the text.
pub data Save is Json { current: Text? = none, work: Map<Text, SavedGame>? = none }
pub data SavedGame is Json { played: List<Move>? = none, best_stars: Int? = none }

pub fn Save.of_game(present: Present, played: [Move]) -> Save {
  Save { current: present.name, work: Map.of_pairs([(Text(present.name), SavedGame { played })]) }
}

pub fn Save.of_stars(stars: [(Text, Int)]) -> Save {
  Save { work: Map.of(stars, ((name, best_stars)) => (name, SavedGame { best_stars })) }
}

pub fn store(tab: BrowserTab, save: Save) { store_text(tab, json.encode(save)) }
pub fn store_text(tab: BrowserTab, text: Str) { tab.store(:local, "progress", text) }
pub fn saved(tab: BrowserTab) -> Text? { tab.stored(:local, "progress") }

pub fn shelf_stars(tab: BrowserTab) -> List<Text> { tab.texts(css(".shelf .stars")) }
pub fn heading(tab: BrowserTab) -> Text { tab.texts(css(".bench h2"))[0] }
pub fn star_sum(tab: BrowserTab) -> Text { tab.texts(css(".shelf .sum"))[0] }
pub fn order_stars(tab: BrowserTab) -> Text { tab.texts(css(".best .stars"))[0] }
pub fn visit(tab: BrowserTab, title: Str) { tab.click(css("[role=tab]", showing: title)) }

pub fn enter_number(tab: BrowserTab, number: Str) {
  tab.type("Number", number)
  tab.press("enter")
}

pub fn open_order(tab: BrowserTab, grade: Str, number: Int) {
  visit(tab, "Walk-ins")
  tab.click(grade)
  enter_number(tab, "{number}")
}

pub fn take_hint(tab: BrowserTab) {
  for button in ["Hint", "Do it"] { tab.click(button) }
}

// Takes hints in the page, and gives the wrapping that should result.
pub fn take_hints(tab: BrowserTab, job: Job, count: Int) -> Wrapping {
  puzzle = job.puzzle()
  var wrapping = puzzle.start()
  for _ in 0..count {
    take_hint(tab)
    wrapping = moves.after(wrapping, puzzle.hint(wrapping) else panic("there's more to do"))
  }

  wrapping
}

pub fn wrap_by_hints(tab: BrowserTab) {
  while tab.is_enabled("Hint") { take_hint(tab) }
}

pub fn is_untouched(tab: BrowserTab) -> Bool {
  (bare, all) = counts(tab)[0].cut_text(" of ")
  all == bare and tab.is_disabled("Start over")
}
