import test_tabs { css, open_tab, wait }
import ../helpers/visitor { amounts, in_droplets, open_chamber, skip }

with test_tabs

test "a key that's held down does nothing more than its first press did" {
  (key, is_quiz_over) = (each(commands.map(command => command.keys)), each(false, true))
  tab = open_tab("/")
  if is_quiz_over {
    tab.click("Quiz me")
    while tab.texts(css(".choices button")).first() is some(choice) {
      tab.click(choice)
      tab.click("Quiz me")
    }
  }

  // Any key closes a tooltip, so the pointer and the focus leave the buttons.
  tab.click(css("h1"))

  // By the end of the wait, any toast has gone, and another shower could be called.
  tab.key_down(key)
  wait(10s)
  pressed = tab.screen()
  for _ in 0..3 {
    tab.key_repeat(key)
    expect tab.screen() == pressed
  }

  tab.key_up(key)
  expect tab.screen() == pressed
}

test "keys freeze, resume, ask and call a shower" {
  tab = open_tab("/")
  tab.press("f")
  expect tab.is_visible("Trace a trail")
  tab.press("f")
  expect tab.is_visible("Something just passed through")
  tab.press("q")
  expect tab.is_visible("What made it?")
  tab.press("s")
  expect tab.is_visible("Freeze") and tab.is_disabled("Shower")
}

test "keys still work once the slider has the focus" {
  tab = open_tab("/")
  tab.press_in("Magnet", "f")
  expect tab.is_visible("Trace a trail")
}

test "S does nothing to a frozen frame until the last shower's wait is over, and then resumes" {
  set_time_limit(3m)
  tab = open_chamber()
  tab.press("s")
  skip(tab, 900ms)
  tab.press("f")
  (before, droplets) = (amounts(tab), in_droplets(tab))
  tab.press("s")
  expect tab.is_visible("Resume") and tab.is_disabled("Shower") and amounts(tab) == before

  skip(tab, 3s)
  expect tab.is_visible("Resume") and tab.is_enabled("Shower") and amounts(tab) == before

  tab.press("s")
  skip(tab, 500ms)
  expect tab.is_visible("Freeze") and tab.is_disabled("Shower")
  expect in_droplets(tab) > droplets + 15_000
}
