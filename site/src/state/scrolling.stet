// Keeps the page still under a pointer. It only scrolls in a narrow window.
import browser

// The page is kept long enough to be scrolled this far, whatever leaves it.
pub var held_at = 0.0

// Picking a part would move the page in two ways. The tree scrolls the whole page to its row, and a
// page that gets shorter may be pulled back from its end.
pub action hold() {
  restart if running

  @held_at = window.scroll_y
  top = @held_at
  await next_draw()
  window.scroll_to(window.scroll_x, top)
}

task let_go_on_scrolling_up {
  window.on_scroll(_ => @held_at = min(@held_at, window.scroll_y))
  await until false
}
