import test_tabs { BrowserTab, css, open_blank_tab }

with test_tabs

const line = ".handles"

// The wharf's 64 seconds, cut at 0:14–0:46, with the Trim line in the middle of a phone's screen.
fn open_phone() -> BrowserTab {
  tab = open_blank_tab()
  tab.add_touch_screen()
  tab.resize(390, 800)
  tab.visit("/?page=bergen")
  tab.scroll_by(css("h1"), 0.0, top_of_line(tab) - 400.0)
  tab
}

fn top_of_line(tab: BrowserTab) -> F64 { tab.bounding_box(css(line)).y }

// Puts a finger on the line at a second, and slides it through these offsets from there.
fn slide(tab: BrowserTab, second: Int, offsets: [(Int, Int)]) {
  box = tab.bounding_box(css(line))
  (x, y) = (16.0 + (box.width - 32.0) * F64(second) / 64.0, box.height / 2.0)
  tab.finger_down(css(line), x, y)
  for (dx, dy) in offsets {
    tab.finger_move(css(line), x + F64(dx), y + F64(dy) + box.y - top_of_line(tab))
  }
}

fn cut(tab: BrowserTab) -> Text { tab.texts(css(".extent"))[0].replace("Your cut: ", "") }

test "swiping up from the Trim line scrolls the page, and dragging a handle sideways trims" {
  set_time_limit(120s)
  tab = open_phone()
  for second in [32, 59] {
    top = top_of_line(tab)
    slide(tab, second, [(0, -100)])
    tab.finger_up()
    expect top_of_line(tab) < top
    expect (cut(tab), tab.address()) == ("0:14–0:46, 32 seconds", "/?page=bergen")
  }

  slide(tab, 47, [(-50, 0)])
  tab.finger_up()
  expect cut(tab) == "0:14–0:35, 21 seconds" and tab.address().ends_with("page=14_35_kept_bergen")
}

test "no swipe that scrolls ever changes the cut, wherever it starts and however it leans" {
  set_time_limit(120s)
  swipes: List<List<(Int, Int)>> = [
    [(0, -60)], [(0, 60)], [(30, -60)], [(55, -60)], [(55, 60)], [(12, 0), (12, -160)],
    [(0, -40), (90, -40)], [(0, -60), (0, 30)],
  ]
  offsets = swipes[each(0..swipes.size)]
  tab = open_phone()
  for second in [0, 11, 13, 14, 22, 32, 46, 47, 49, 64] {
    top = top_of_line(tab)

    // It leans toward the middle, so that the finger stays on the screen.
    slide(tab, second, offsets.map(((dx, dy)) => (if second < 32 { dx } else { -dx }, dy)))
    during = cut(tab)
    tab.finger_up()
    expect top_of_line(tab) != top
    expect (during, cut(tab)) == ("0:14–0:46, 32 seconds", "0:14–0:46, 32 seconds")
    expect (tab.value("In"), tab.value("Out"), tab.address()) == ("14", "46", "/?page=bergen")
    tab.scroll_by(css(line), 0.0, top_of_line(tab) - top)
  }
}

test "a swipe up that wobbles, so that the browser doesn't scroll, isn't a trim either" {
  set_time_limit(120s)
  tab = open_phone()
  slide(tab, 22, [(12, 0), (12, -90)])
  tab.finger_up()
  expect (cut(tab), tab.address()) == ("0:14–0:46, 32 seconds", "/?page=bergen")
}

test "a second finger that lands on the line during a scroll leaves the cut alone" {
  set_time_limit(120s)
  tab = open_phone()
  tab.finger_down(css(".tracks"), 200.0, 100.0)
  tab.finger_move(css(".tracks"), 200.0, 40.0)
  tab.finger_down(css(line), 150.0, 8.0, finger: 2)
  tab.finger_move(css(line), 150.0, -40.0, finger: 2)
  for finger in [2, 1] { tab.finger_up(finger: finger) }
  expect (cut(tab), tab.address()) == ("0:14–0:46, 32 seconds", "/?page=bergen")
}

test "after a swipe, a drag trims as it goes, and so do a tap, the mouse and the keys" {
  set_time_limit(120s)
  tab = open_phone()
  slide(tab, 32, [(0, -60)])
  tab.finger_up()
  match each("drag", "tap", "mouse", "keys") {
    "drag" => {
      slide(tab, 13, [(50, 5), (50, -80)])
      expect cut(tab) == "0:25–0:46, 21 seconds"
      tab.finger_up()
    }
    "tap" => {
      slide(tab, 23, [])
      tab.finger_up()
    }
    "mouse" => {
      tab.point_at(css(line), 72.0, 8.0)
      tab.pointer_down()
      tab.point_at(css(line), 127.0, 8.0)
      expect cut(tab) == "0:25–0:46, 21 seconds"
      tab.pointer_up()
    }
    else => for _ in 14..25 { tab.press_in("In", "right") }
  }

  expect cut(tab) == "0:25–0:46, 21 seconds" and tab.address().ends_with("page=25_46_kept_bergen")
}
