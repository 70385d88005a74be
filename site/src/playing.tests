// Helpers for the page tests, which play fields that they've also grown for themselves.
import json
import math { tau }
import test_tabs { BrowserTab, TestColor, css, open_blank_tab, wait }
import ./dish { Dish }
import ./field { Field }
import ./growth { grow }
import ./search { Saved }
import ./speaker { Speaker }
import ./stage
import ./vector { Vector }

pub data Table { tab: BrowserTab, dish: Dish, field: Field }

// Every frame has to be drawn, so a tab has few of them. Tabs of one browser share their storage.
pub fn new_tab(browser: Str = "tab") -> BrowserTab {
  tab = open_blank_tab(browser: browser)
  tab.set_frame_rate(4)
  tab
}

// The spikes take a second and a half, and the first frames may come late.
pub fn wait_for_rise() { wait(2500ms) }

// The reveal's lines take two seconds to spread over the dish.
pub fn wait_for_lines() { wait(2500ms) }

// Opens a field, and waits for its spikes to rise. It goes by the field's link in a new tab, unless
// it's given a tab, or another address that leads there.
pub fn sit_down(dish: Dish, seed: Int, tab: BrowserTab? = none, address: Str? = none) -> Table {
  table = Table { tab: tab else new_tab(), dish, field: grow(dish, seed) }
  table.tab.visit(address else "/?dish={dish.number()}&seed={seed}")
  wait_for_rise()
  table
}

// samples.tests describes its spikes.
pub fn sit_at_field_a() -> Table { sit_down(:wide, 29) }

// Opens dish 8's field 11 on a phone, where its spikes are about 20 pixels apart. Spike 48 is a
// five, and 47 is the six behind it.
pub fn sit_at_phone() -> Table {
  table = sit_down(:night, 11)
  table.tab.resize(390, 800)
  wait(500ms)
  table
}

// Goes to another field's link in the same tab.
pub fn Table.visit(self, dish: Dish, seed: Int) -> Table { sit_down(dish, seed, tab: @tab) }

pub fn Table.reload(self) {
  @tab.reload()
  wait_for_rise()
}

// The dish and the seed of the link that the page copies, as in "dish=3&seed=29".
pub fn copy_link(tab: BrowserTab) -> Text {
  tab.click("Copy a link to this field")
  tab.copied()?.cut_text("/?").1 else panic("no link was copied")
}

// The field that the page has poured of a dish, going by the link that it copies.
pub fn Table.poured(self, dish: Dish) -> Table {
  link = copy_link(@tab)
  seed = link.strip_prefix("dish={dish.number()}&seed=")?.to_int() else panic("the link is {link}")
  Table { tab: @tab, dish, field: grow(dish, seed) }
}

pub fn canvas() -> Text { css("canvas") }

pub fn Table.tip(self, spike: Int) -> Vector {
  point = @field.mesh.points[spike]
  Vector { x: F64(point.x) / 200.0, y: F64(point.y) / 200.0 }
}

pub fn Table.pixel(self, place: Vector) -> Vector {
  width = @tab.bounding_box(canvas()).width
  (place - stage.bowl_center) * (width / stage.span(@dish)) + width / 2.0
}

pub fn Table.point_at(self, place: Vector) {
  pixel = @pixel(place)
  @tab.point_at(canvas(), pixel.x, pixel.y)
}

pub fn Table.color_at(self, place: Vector) -> TestColor {
  pixel = @pixel(place)
  @tab.color_at(canvas(), pixel.x, pixel.y)
}

pub fn Table.brightness_at(self, place: Vector) -> Int {
  color = @color_at(place)
  color.r + color.g + color.b
}

pub fn Table.tap(self, spike: Int) { @tap_at(@tip(spike)) }

pub fn Table.tap_at(self, place: Vector) {
  @point_at(place)
  @tab.pointer_down()
  @tab.pointer_up()
}

pub fn Table.touch(self, spike: Int) { @touch_pixel(@pixel(@tip(spike))) }

pub fn Table.touch_pixel(self, pixel: Vector) {
  @tab.finger_down(canvas(), pixel.x, pixel.y)
  @tab.finger_up()
}

// A finger rings a spike, and then takes it.
pub fn Table.touch_twice(self, spike: Int) {
  for _ in 0..2 { @touch(spike) }
}

// Whether the next frame has a finger's ring round a spike.
pub fn Table.is_ringed(self, spike: Int) -> Bool {
  wait(250ms)
  List
    .filled_by(4, i => @tip(spike) + Vector.at_angle(F64(i) * tau / 4.0) * 0.34)
    .all(place => @brightness_at(place) > 640)
}

// Whether a spike has the thin circle which shows that a click or Enter would choose it.
pub fn Table.is_aimed_at(self, spike: Int) -> Bool {
  List
    .filled_by(6, i => @color_at(@tip(spike) + Vector.at_angle(F64(i)) * 0.32))
    .all(color => color.b > 200)
}

// How much of the lamp's light there is round a place.
pub fn Table.glow(self, place: Vector) -> Int {
  List.filled_by(12, i => @color_at(place + Vector.at_angle(F64(i)) * 0.8).r).sum()
}

// The inner spikes that have six neighbors, starting from the middle.
pub fn Table.sixes(self) -> List<Int> {
  mesh = @field.mesh
  mesh.spikes()
    .filter(spike => mesh.neighbors[spike].size == 6)
    .sorted_by(spike => @tip(spike).length())
}

// The flaws, the misses and the score.
pub fn Table.tally(self) -> Text { @tab.texts(css(".tally dd")).join(", ") }

// The tally of a search with no find and no miss.
pub fn untouched(dish: Dish) -> Text { "0 of {[1, 2, 4, 3, 4, 6, 5, 7][Int(dish)]}, 0 of 3, 0" }

pub fn status_of(tab: BrowserTab) -> Text { tab.texts(css(".panel [role=status]")).join(" ") }

pub fn Table.status(self) -> Text { status_of(@tab) }

// These are spelled out again, so that a slip in words.stet gets noticed.
pub const back = "You're back where you left off."
pub const confirm_message = "Tap the ringed spike again to choose it."
pub const ticked = "Ticked the bare spikes there."

pub const pink = TestColor { r: 255, g: 125, b: 156, a: 255 }
pub const cyan = TestColor { r: 95, g: 224, b: 230, a: 255 }
pub const gold = TestColor { r: 255, g: 217, b: 138, a: 255 }
pub const gray = TestColor { r: 170, g: 178, b: 197, a: 255 }

// The color of the disc that a spike's number is written on.
pub fn Table.badge(self, spike: Int) -> TestColor { @color_at(@tip(spike) + Vector { x: 0.2 }) }

pub const green = TestColor { r: 140, g: 240, b: 122, a: 255 }

// Chalk is thin, so a pixel of it may be blended with its dark edge.
pub fn Table.is_chalk_at(self, place: Vector) -> Bool {
  color = @color_at(place)
  color.g > 110 and color.g * 10 > color.r * 14 and color.g * 10 > color.b * 14
}

// The marks that the next frame has on some spikes, with a dash for none.
pub fn Table.marks(self, spikes: [Int]) -> Text {
  wait(250ms)
  signs = spikes.map(spike => {
    is_tick = @is_chalk_at(@tip(spike) + Vector { x: -0.14, y: 0.465 })
    is_question = @is_chalk_at(@tip(spike) + Vector { x: -0.08, y: 0.23 })
    if is_tick { "✓" } else if is_question { "?" } else { "-" }
  })

  signs.join("")
}

// Whether the button and the dish both show that chalk is on.
pub fn Table.is_chalking(self) -> Bool {
  wait(250ms)
  radius = stage.bowl_radius(@dish) * 0.98
  is_banded = @color_at(stage.bowl_center + Vector.at_angle(0.06) * radius) == green
  expect @tab.count(css(".actions [aria-pressed=true]", text: "Chalk")) == Int(is_banded)
  is_banded
}

// Opens field A, and turns chalk on.
pub fn chalk_up() -> Table {
  table = sit_at_field_a()
  table.tab.click("Chalk")
  table
}

// The labels of the chalk's buttons that show as on.
pub fn Table.pressed(self) -> List<Text> { @tab.texts(css(".actions [aria-pressed=true]")) }

pub fn Table.right_click(self, spike: Int) {
  @point_at(@tip(spike))
  @tab.right_click(canvas())
}

// A test that has `Speaker = Listener {}` can read back the notes that were played.
pub data Listener {}

pub Listener is Speaker {
  fn play(self, _semitones: Int, _length: F64) {}
}

pub fn pitches() -> List<Int> { Speaker.play.calls.map(call => call.args.semitones) }

pub fn Table.drag(self, from: Int, to: Int) {
  @point_at(@tip(from))
  @tab.pointer_down()
  @point_at(@tip(to))
  @tab.pointer_up()
}

// Whether the next frame has a straight line of chalk between two tips. It breaks at other tips.
pub fn Table.is_joined(self, one: Int, other: Int) -> Bool {
  wait(250ms)
  places = [0.2, 0.35, 0.5, 0.65, 0.8]
    .map(share => @tip(one) * (1.0 - share) + @tip(other) * share)
    .filter(place => @field.mesh.spikes().all(spike => @tip(spike).distance(place) > 0.2))
  not places.is_empty() and places.all(place => @is_chalk_at(place))
}

pub fn Table.kept_keys(self) -> List<Text> {
  @tab.stored_keys(:local).filter(key => key.starts_with("search/"))
}

// The numbers of the dishes that have a dot.
pub fn Table.dots(self) -> List<Text> { @tab.texts(css(".shelf b:has(.dot)")) }

// It takes a dish to have at most one kept search.
pub fn Table.kept_ticks(self) -> List<Int> {
  key = @kept_keys().first_where(key => key.starts_with("search/{@dish.number()}/")) else return []
  saved = json.decode<Saved>(@tab.stored(:local, key) else panic("its key was just listed"))
  saved.chalk.marks.filter((_, sign) => sign == :tick).keys().sorted()
}

// What a broad tap on 118 ticks in field A.
pub const round_118: List<Int> = [103, 104, 117, 118, 119, 130, 131]

// Whether these spikes are drawn with ticks, and the kept search has no others.
pub fn Table.has_just_ticks(self, spikes: [Int]) -> Bool {
  @kept_ticks() == spikes.sorted() and @marks(spikes) == "✓".repeat(spikes.size)
}
