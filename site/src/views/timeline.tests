import test_tabs { BrowserTab, css, open_blank_tab }

with test_tabs

const line = ".handles"

// The wharf's 64 seconds, cut at 0:14–0:46, with the Trim line in the middle of a phone's screen.
fn open_phone() -> BrowserTab {
  tab = open_blank_tab()
  tab.add_touch_screen()
  tab.resize(390, 800)
  tab.visit("/?page=bergen")
  tab.scroll_by(css("h1"), 0.0, top_of_line(tab) - 400.0)
  tab
}

fn top_of_line(tab: BrowserTab) -> F64 { tab.bounding_box(css(line)).y }

// Puts a finger on the line at a second, and slides it through these offsets from there.
fn slide(tab: BrowserTab, second: Int, offsets: [(Int, Int)]) {
  box = tab.bounding_box(css(line))
  (x, y) = (16.0 + (box.width - 32.0) * F64(second) / 64.0, box.height / 2.0)
  tab.finger_down(css(line), x, y)
  for (dx, dy) in offsets {
    tab.finger_move(css(line), x + F64(dx), y + F64(dy) + box.y - top_of_line(tab))
  }
}

fn cut(tab: BrowserTab) -> Text { tab.texts(css(".extent"))[0].replace("Your cut: ", "") }

test "swiping up from the Trim line scrolls the page, and dragging a handle sideways trims" {
  set_time_limit(120s)
  tab = open_phone()
  for second in [32, 59] {
    top = top_of_line(tab)
    slide(tab, second, [(0, -100)])
    tab.finger_up()
    expect top_of_line(tab) < top
    expect (cut(tab), tab.address()) == ("0:14–0:46, 32 seconds", "/?page=bergen")
  }

  slide(tab, 47, [(-50, 0)])
  tab.finger_up()
  expect cut(tab) == "0:14–0:35, 21 seconds" and tab.address().ends_with("page=14_35_kept_bergen")
}
