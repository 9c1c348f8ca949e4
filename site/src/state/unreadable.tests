// Damages the browser's save, and holds the page to offering back just what was damaged.
import test_tabs { BrowserTab, css, open_tab, role, wait }
import ../page_helpers { click_all, open_small, open_with_text, small_project, store_text }
import ../project_file
import ../window_helpers { Device }

with test_tabs

// The files that the project menu offers besides the project, in its order.
fn offered(tab: BrowserTab) -> List<List<u8>> {
  menu = css("[aria-label^='Project: '][aria-haspopup]")
  tab.click(menu)
  items = tab.texts(role(:menuitem)).filter(item => item.contains("unreadable"))
  tab.press("escape")
  items.map(item => {
    click_all(tab, [menu, item])
    wait(1s)
    newest_download(tab)
  })
}

fn newest_download(tab: BrowserTab) -> List<u8> {
  tab.downloads().last()?.body else panic("nothing was downloaded")
}

fn bytes_of(texts: [Text]) -> List<List<u8>> { texts.map(text => concat([text])) }

test "any save that can't be read comes back byte for byte, whatever is done next" {
  set_time_limit(120s)
  damaged = each(
    "",
    "\u{feff} Cangaço 🎉\r\n\u{0}\n",
    project_file.write(small_project()).replace(`"Ana"`, `" "`),
  )
  tab = open_with_text(damaged)
  tab.click("Download that save")
  expect newest_download(tab) == damaged.bytes and offered(tab) == bytes_of([damaged])

  for is_full in [true, false] {
    tab.set_storage_full(is_full)
    tab.click("Turn a quarter")
    expect offered(tab) == bytes_of([damaged])
  }

  click_all(tab, ["Undo", "Project: Brincante", "Start an empty project", "Replace"])

  expect offered(tab) == bytes_of([damaged])
  tab.reload()
  expect offered(tab) == bytes_of([damaged]) and tab.count("Download that save") == 0
}

test "each damaged save is offered once, oldest first, and the warning has the one it's about" {
  set_time_limit(120s)
  tab = open_small()
  expect offered(tab) == []

  // The tenth is where numbers and their text sort differently.
  texts = List.filled_by(11, n => "damaged {n}")
  for text in texts + [texts[3]] {
    store_text(tab, text)
    tab.click("Download that save")
    wait(1s)
    expect newest_download(tab) == text.bytes
    if text == texts[1] { expect offered(tab) == bytes_of(texts[..2]) }
    tab.click("Turn a quarter")
  }

  store_text(tab, texts[0])
  expect offered(tab) == bytes_of(texts)
}

test "the offer follows what other tabs do to the browser's storage" {
  set_time_limit(120s)
  tab = open_small()
  for (text, is_heard) in [("first", true), ("second", true), ("third", false)] {
    tab.hide()
    store_text(tab, text, is_heard: is_heard)
    tab.show()
    expect offered(tab) == bytes_of([text])
  }

  open_tab("/").click("Turn a quarter")
  expect offered(tab) == bytes_of(["third"])
  tab.store(:local, "project.unread", none)
  expect offered(tab) == []
}

test "the warning is in view as the page opens, on a screen of any size" {
  set_time_limit(120s)
  (width, height) = each((360, 740), (740, 360), (820, 1180), (1280, 800))
  tab = Device { width, height, is_touch: false }.open_with_text("damaged")
  warning = tab.bounding_box(role(:alert))
  expect 0.0 <= warning.y and warning.y + warning.height <= F64(height)
  expect not tab.overflows_horizontally(css("html"))
}
