// Opens the page on a known project, and reads its drawings back.
import codec
import colors
import test_tabs { BrowserTab, css, open_blank_tab }
import ./fixtures { arm, blue, dressed, figure, gray, hat, red, reds }
import ./png_helpers { read_png }
import ./project { Project }
import ./project_file

// The pose Point turns the arm down. The costume Party has a red arm, and no hat.
pub fn small_project() -> Project {
  var small = dressed(figure())
  small.rig.add_pose("Point", 0)
  small.rig.move(arm, :turn, :one_pose(1))
  small.dye(arm, 1, reds)
  small.set_worn(hat, 1, false)
  small
}

pub const at_rest = "-1,0 353.../333124/.....5"
pub const pointing = "-1,0 353./3331/...2/..54"

pub fn open_with_text(text: Str) -> BrowserTab {
  tab = open_blank_tab()
  store_text(tab, text)
  tab.visit("/")
  tab
}

pub fn open_with(project: Project) -> BrowserTab { open_with_text(project_file.write(project)) }
pub fn open_small() -> BrowserTab { open_with(small_project()) }

// This is spelled out, so that a page that looked for old saves under another key would fail.
const project_key = "project"

// These three save as another tab would.
pub fn store_text(tab: BrowserTab, text: Str, is_heard: Bool = true) {
  tab.store(:local, project_key, text, is_heard: is_heard)
}

pub fn store(tab: BrowserTab, project: Project, is_heard: Bool = true) {
  store_text(tab, project_file.write(project), is_heard: is_heard)
}

pub fn store_unheard(tab: BrowserTab, project: Project) { store(tab, project, is_heard: false) }

// A first visit saves nothing until something is changed.
pub fn saved_text(tab: BrowserTab) -> Text? { tab.stored(:local, project_key) }

pub fn saved(tab: BrowserTab) -> Project {
  text = saved_text(tab) else panic("nothing is saved")
  project_file.read(text) else panic("the save can't be read")
}

pub fn click_all(tab: BrowserTab, targets: [Str]) {
  for target in targets { tab.click(target) }
}

// The toasts' words and buttons, without the × that they all end in.
pub fn messages(tab: BrowserTab) -> List<Text> {
  tab.texts(css(".toast")).map(text => Text(text.strip_suffix(" ×") else panic("a toast has no ×")))
}

pub fn selected_name(tab: BrowserTab) -> Text { tab.texts(css(".inspector hgroup h2")).join("") }

pub fn on_stage(tab: BrowserTab) -> Text { read_svg(tab, "#stage") }

// Reads an SVG as its top left corner and then its rows. The shades of gray are 1 to 5, those of
// red are a to e, and those of blue are v to z.
pub fn read_svg(tab: BrowserTab, selector: Str) -> Text {
  cells = drawn_cells(tab, selector)
  (xs, ys) = (cells.map((at, _) => at.0), cells.map((at, _) => at.1))
  (some(left), some(right), some(top), some(bottom)) =
    (xs.min(), xs.max(), ys.min(), ys.max()) else return ""
  rows = List.filled_by(bottom - top + 1, y => {
    List.filled_by(right - left + 1, x => "{cells.get((left + x, top + y)) else '.'}").join("")
  })

  "{left},{top} {rows.join("/")}"
}

fn drawn_cells(tab: BrowserTab, selector: Str) -> Map<(Int, Int), Char> {
  var cells = Map<(Int, Int), Char>()
  for number in 1..=tab.count(css("{selector} .pixels path")) {
    path = css("{selector} .pixels path:nth-child({number})")
    letter = letter_for(tab.attribute(path, "fill") else "")
    for square in (tab.attribute(path, "d") else "").split_text("h1v1h-1z") {
      (x, some(y)) = (square.strip_prefix("M") else continue).cut(' ') else panic("a bad square")
      cells[(whole(x), whole(y))] = letter
    }
  }

  cells
}

fn whole(text: Str) -> Int { text.to_int() else panic("a pixel isn't at a whole number") }

// Reads a PNG's rows, in the same letters. A dot is a transparent pixel.
pub fn png_rows(file: [u8]) -> List<Text> {
  image = read_png(file)
  image.rgba.chunks(4 * image.width).list().map(row => {
    row.chunks(4)
      .list()
      .map(rgba => "{if rgba[3] == 0 { '.' } else { letter_for("#{codec.hex(rgba)}") }}")
      .join("")
  })
}

fn letter_for(fill: Str) -> Char {
  color = colors.parse(fill)
  for shade in 1..=5 {
    if color == gray(shade) { return Char("12345"[shade - 1]) }
    if color == red(shade) { return Char("abcde"[shade - 1]) }
    if color == blue(shade) { return Char("vwxyz"[shade - 1]) }
  }

  '?'
}

// Moves the pointer to the middle of one of an SVG's pixels.
pub fn aim(tab: BrowserTab, selector: Str, x: Int, y: Int) {
  tab.point_at(css(selector), F64(x) + 0.5, F64(y) + 0.5)
}

// Presses at the first pixel and moves through the rest, without letting go.
pub fn hold(tab: BrowserTab, selector: Str, pixels: [(Int, Int)]) {
  for index, (x, y) in pixels {
    aim(tab, selector, x, y)
    if index == 0 { tab.pointer_down() }
  }
}

pub fn stroke(tab: BrowserTab, selector: Str, pixels: [(Int, Int)]) {
  hold(tab, selector, pixels)
  tab.pointer_up()
}

pub fn open_file(tab: BrowserTab, name: Str, contents: [u8]) {
  tab.add_file(name, "application/json", contents)
  tab.type(css("input[type=file]"), name)
}

pub const characters = "Grid of characters"

pub fn paste_over_grid(tab: BrowserTab, text: Str) {
  tab.press_in(characters, "ctrl+a")
  tab.paste(characters, text)
}

pub fn part_row(name: Str) -> Text { css(".part .name", text: name) }

// The tree's rows, each with a dash for every part above it.
pub fn tree_rows(tab: BrowserTab) -> List<Text> {
  tab.texts(css(".part .name")).map(name => {
    level = tab.attribute(css("[role=treeitem]", showing: name), "aria-level") else ""
    "{"-".repeat(whole(level) - 1)}{name}"
  })
}
