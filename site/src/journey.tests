import test_tabs { BrowserTab, css, wait }
import ./player { choose_run, figures, load, open_page, rack_of }

with test_tabs

fn finish_first_run() -> BrowserTab {
  tab = open_page()
  tab.set_frame_rate(4)
  load(tab, "2 1 x / . 3 . / . . 4")
  tab
}

test "the finished load glides to the village, and the next run is offered" {
  set_time_limit(120s)
  tab = finish_first_run()
  wait(3s)
  expect tab.texts(css(".ride .cheese")) == ["2", "1", "3", "4"]
  cabin = tab.bounding_box(css(".ride .body"))
  stop = tab.bounding_box(css("#village-stop"))
  expect stop.x > cabin.x + 1000.0 and stop.y > cabin.y + 500.0 and not tab.is_visible("Delivered!")

  wait(6s)
  expect (tab.bounding_box(css("#village-stop")).x - cabin.x).abs() < 60.0
  expect tab.is_visible("Delivered!") and tab.is_visible("1 of 12 runs delivered")
  expect tab.is_visible("10 kg of cheese came down without a wobble.")
  tab.click("Next: Morning Curd")
  expect tab.is_visible("5 wheels · 15 kg") and rack_of(tab) == ". . . / . . . / . . ."
}

test "the README's example goes as it says" {
  set_time_limit(120s)
  tab = open_page()
  tab.set_frame_rate(4)
  expect figures(tab, ".tag") == ["1 1/3", "2", "3", "1", "1 3/4", "3"]
  load(tab, "2 1")
  expect figures(tab, ".sum") == ["2 × 1/3 = 2/3", "1 × 2/3 = 2/3"]
  expect tab.is_visible("Balanced, exactly on its mark.")
  load(tab, ". . . / . 3 . / . . 4")
  wait(9s)
  expect tab.is_visible("Delivered!")
}

test "an undo or another run calls the ride off, before it starts or on the way" {
  set_time_limit(120s)
  tab = finish_first_run()
  wait(each(500ms, 2s))
  if each(true, false) { tab.press("ctrl+z") } else { choose_run(tab, 3) }
  wait(10s)
  expect tab.count(css(".ride")) == 0 and tab.count(css("#rack")) == 1
}

test "the ride can be skipped, and taken again after a reload" {
  tab = finish_first_run()
  wait(2s)
  tab.click("Skip the ride")
  wait(1s)
  tab.click("See the rack")
  expect rack_of(tab) == "2 1 x / . 3 . / . . 4"
  tab.reload()
  tab.set_reduced_motion(true)
  tab.click("Send it down the valley")
  wait(100ms)
  expect tab.is_visible("Delivered!") and tab.is_visible("1 of 12 runs delivered")
}
