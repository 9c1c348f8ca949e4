// Works the page as a hand does, which goes by the screen whatever the page does under it.
import test_tabs { BrowserTab, css, open_blank_tab }
import ./geometry { Point }
import ./page_helpers { open_with_text, store_text }
import ./project { Project }
import ./project_file

pub data Device { width: Int, height: Int, is_touch: Bool }

// Each size with a mouse, and with a touch screen.
pub fn devices(sizes: [(Int, Int)]) -> List<Device> {
  sizes.flat_map(((width, height)) => [false, true].map(is_touch => Device {
    width,
    height,
    is_touch,
  }))
}

pub const usual_devices = devices([(390, 844), (820, 1180), (960, 1000), (1024, 768), (1400, 900)])

// For a tab that's already open, whose size then doesn't matter.
pub const mouse = Device { width: 1280, height: 800, is_touch: false }
pub const finger = Device { ..mouse, is_touch: true }

// With nothing saved, this is a first visit.
pub fn Device.open(self, saved: Project? = none) -> BrowserTab {
  @open_with_text(saved.map(project => project_file.write(project)))
}

pub fn Device.open_with_text(self, saved: Text?) -> BrowserTab {
  tab = open_blank_tab()
  if @is_touch { tab.add_touch_screen() }
  tab.resize(@width, @height)
  if saved is some(text) { store_text(tab, text) }
  tab.visit("/")
  tab
}

// A place in the window.
pub type Spot = (F64, F64)

pub fn Device.press(self, tab: BrowserTab, spot: Spot) {
  if @is_touch {
    return tab.finger_down(css("html"), spot.0, spot.1 + scrolled(tab))
  }

  @move(tab, spot)
  tab.pointer_down()
}

pub fn Device.move(self, tab: BrowserTab, spot: Spot) {
  (x, y) = (spot.0, spot.1 + scrolled(tab))
  if @is_touch { tab.finger_move(css("html"), x, y) } else { tab.point_at(css("html"), x, y) }
}

pub fn Device.lift(self, tab: BrowserTab) {
  if @is_touch { tab.finger_up() } else { tab.pointer_up() }
}

// Goes between the spots where two pixels are at the press.
pub fn Device.drag(self, tab: BrowserTab, picture: Str, from: Point, to: Point) {
  (start, end) = (on_screen(tab, picture, from), on_screen(tab, picture, to))
  @press(tab, start)
  if end != start { @move(tab, end) }
  @lift(tab)
}

pub fn on_screen(tab: BrowserTab, picture: Str, pixel: Point) -> Spot {
  box = tab.bounding_box(css(picture))
  numbers = (tab.attribute(css(picture), "viewBox") else "").words().list()
  [left, top, width, height] = numbers.filter_map(it => it.to_float()) else panic("a bad viewBox")
  scale = min(box.width / width, box.height / height)
  (
    box.x + box.width / 2.0 + (F64(pixel.x) + 0.5 - left - width / 2.0) * scale,
    box.y + box.height / 2.0 + (F64(pixel.y) + 0.5 - top - height / 2.0) * scale,
  )
}

pub fn scrolled(tab: BrowserTab) -> F64 { 0.0 - tab.bounding_box(css("html")).y }

// Turns the wheel over the page's left margin, where nothing else scrolls.
pub fn scroll_page(tab: BrowserTab, to: F64) {
  tab.point_at(css("html"), 2.0, scrolled(tab) + 2.0)
  tab.scroll_by(css("html"), 0.0, to - scrolled(tab))
}
