import test_tabs { BrowserTab, css, wait }
import ./player { load, open_page, place, rack_of, space, verdicts_of }

with test_tabs

test "a wheel is dragged into the rack, within it, and out of it" {
  tab = open_page()
  tab.drag("3 kg wheel", space(5))
  expect rack_of(tab) == ". . . / . . 3 / . . ."
  tab.drag(space(5), space(6))
  expect rack_of(tab) == ". . . / . . . / 3 . ."
  tab.drag(space(6), css(".prompt"))
  expect rack_of(tab) == ". . . / . . . / . . ."
  expect tab.count(css(".carried")) == 0
}

test "a drag that ends where it began leaves the wheel there" {
  tab = open_page()
  place(tab, 3, 4)
  tab.point_at(space(4), 20.0, 20.0)
  tab.pointer_down()
  tab.point_at(space(5), 20.0, 20.0)
  expect tab.attribute(css(".is-target"), "id") == "space-5"
  tab.point_at(space(4), 20.0, 20.0)
  tab.pointer_up()
  expect rack_of(tab) == ". . . / . 3 . / . . ."
  expect tab.is_visible("Pick a wheel, or press a space to cross it out.")
}

test "Escape calls a drag off" {
  tab = open_page()
  tab.point_at("3 kg wheel", 20.0, 20.0)
  tab.pointer_down()
  tab.point_at(space(4), 20.0, 20.0)
  expect tab.texts(css(".carried")) == ["3"]
  tab.press("escape")
  tab.pointer_up()
  expect rack_of(tab) == ". . . / . . . / . . ." and tab.count(css(".carried")) == 0
}

test "a finger can tap or drag, and a touch that's interrupted changes nothing" {
  tab = open_page(window: (390, 800), has_touch: true)
  tab.tap("2 kg wheel")
  tab.tap(space(0))
  tab.finger_down("1 kg wheel", 20.0, 20.0)
  tab.finger_move(space(1), 20.0, 20.0)
  tab.finger_up()
  expect rack_of(tab) == "2 1 . / . . . / . . ."

  tab.finger_down(space(1), 20.0, 20.0)
  tab.finger_move(space(8), 20.0, 20.0)
  tab.cancel_touch()
  expect rack_of(tab) == "2 1 . / . . . / . . ." and tab.count(css(".carried")) == 0
}

test "a slow tap still picks a wheel" {
  tab = open_page(has_touch: true)
  tab.finger_down("2 kg wheel", 20.0, 20.0)
  wait(400ms)
  tab.finger_move("2 kg wheel", each(20.0, 28.0), 20.0)
  tab.finger_up()
  wait(400ms)
  expect tab.is_visible("Now pick a space for the 2 kg wheel.")
}

test "an unsteady click puts the held wheel in place of another" {
  tab = open_page()
  place(tab, 3, 4)
  tab.click("2 kg wheel")
  tab.point_at(space(4), 20.0, 20.0)
  tab.pointer_down()
  tab.point_at(space(4), 28.0, 20.0)
  tab.pointer_up()
  expect rack_of(tab) == ". . . / . 2 . / . . ."
}

fn press_slipping(tab: BrowserTab, pressed: Str, pixels: F64, is_finger: Bool) {
  if is_finger {
    tab.finger_down(pressed, 30.0, 30.0)
    tab.finger_move(pressed, 30.0 + pixels, 30.0)
    tab.finger_up()
  } else {
    tab.point_at(pressed, 30.0, 30.0)
    tab.pointer_down()
    tab.point_at(pressed, 30.0 + pixels, 30.0)
    tab.pointer_up()
  }

  wait(400ms)
}

test "a press that slips within its place does just what a steady one does" {
  set_time_limit(120s)
  is_finger = each(false, true)
  tab = open_page(has_touch: is_finger)

  // Each wheel is pressed with an empty hand, with itself in hand, and with the other one.
  wheels: List<Text> = ["2 kg wheel", space(4)]
  for hand in 0..=wheels.size {
    for pressed in wheels {
      var screens = List<Text>()
      for pixels in [0.0, 8.0] {
        // This also sends the 2 back to the dock, and lets go.
        tab.press_in(space(4), "3")
        if wheels.get(hand) is some(picked) { tab.click(picked) }
        press_slipping(tab, pressed, pixels, is_finger)
        screens.push(tab.screen())
      }

      expect screens[1] == screens[0]
    }
  }
}

test "a drag that's still going when the tram leaves takes nothing off it" {
  tab = open_page(is_still: true)
  load(tab, "2 1 . / . 3 . / . . 4")
  tab.point_at(space(4), 20.0, 20.0)
  tab.pointer_down()
  tab.point_at(space(5), 20.0, 20.0)
  wait(2s)
  tab.point_at(css("h1"), 20.0, 10.0)
  tab.pointer_up()
  expect tab.texts(css(".ride .cheese")) == ["2", "1", "3", "4"]
}

test "after a drag, the keys work from the space where the wheel landed" {
  tab = open_page(run: 3)
  load(tab, "1 . . / . 6")
  tab.drag(space(0), space(4))
  tab.press("c")
  expect tab.has_text(css(".seesaw h2"), "Column 2")
  tab.press("backspace")
  expect rack_of(tab) == "6 . . / . . . / . . ." and tab.is_visible("1 kg wheel")

  tab.drag("4 kg wheel", space(6))
  for key in ["right", "2"] { tab.press(key) }
  expect rack_of(tab) == "6 . . / . . . / 4 2 ." and verdicts_of(tab)[2] == 'b'
}

test "a drop on a space that's partly out of view doesn't scroll the page" {
  tab = open_page(run: 3, window: (390, 520))
  tab.scroll_by(css(".dock"), 0.0, tab.bounding_box(space(0)).y + 40.0)
  before = tab.bounding_box(space(0))
  expect before.y < 0.0
  tab.point_at("4 kg wheel", 20.0, 20.0)
  tab.pointer_down()
  tab.point_at(space(0), 20.0, 70.0)
  tab.pointer_up()
  wait(1s)
  expect rack_of(tab) == "4 . . / . . . / . . ." and tab.is_focused(space(0))
  expect tab.bounding_box(space(0)) == before
}

test "a finger that carries a wheel just over its space's edge doesn't tap that space too" {
  tab = open_page(has_touch: true)
  place(tab, 1, 0)
  edge = tab.bounding_box(space(0)).width
  tab.finger_down(space(0), edge - 3.0, 40.0)
  tab.finger_move(space(0), edge + 5.0, 40.0)
  tab.finger_up()
  wait(400ms)
  expect rack_of(tab) == ". 1 . / . . . / . . ." and tab.is_focused(space(1))
}

test "a finger's drag over any edge of a space does the same, however short it is" {
  set_time_limit(120s)
  tab = open_page(has_touch: true)
  if each(false, true) { tab.click("Pencil") }
  half = tab.bounding_box(space(3)).width / 2.0

  // Going left takes the wheel out of the rack.
  for (across, down, focused) in [(1.0, 0.0, 4), (0.0, 1.0, 6), (0.0, -1.0, 0), (-1.0, 0.0, 3)] {
    var screens = List<Text>()
    for pixels in [40.0, 10.0, 5.0] {
      tab.store(:local, "logbook", `{"racks":{"2 1 . . 3 . . . 4":". . . 1 . . . . ."}}`)
      (start, end) = (half - 3.0, half + pixels)
      tab.finger_down(space(3), half + across * start, half + down * start)
      tab.finger_move(space(3), half + across * end, half + down * end)
      tab.finger_up()
      wait(400ms)
      expect tab.is_focused(space(focused))
      screens.push(tab.screen())
    }

    expect screens.all(screen => screen == screens[0])
  }

  // The next tap counts.
  tab.tap(space(8))
  expect rack_of(tab) == ". . . / . . . / . . x"
}
