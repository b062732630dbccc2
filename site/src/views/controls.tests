import test_tabs { css, open_tab, wait }

test "a key that's held down does nothing more than its first press did" with test_tabs {
  (key, is_quiz_over) = (each(commands.map(command => command.keys)), each(false, true))
  tab = open_tab("/")
  if is_quiz_over {
    tab.click("Quiz me")
    while tab.texts(css(".choices button")).first() is some(choice) {
      tab.click(choice)
      tab.click("Quiz me")
    }
  }

  // Any key closes a tooltip, so the pointer and the focus leave the buttons.
  tab.click(css("h1"))

  // By the end of the wait, any toast has gone, and another shower could be called.
  tab.key_down(key)
  wait(10s)
  pressed = tab.screen()
  for _ in 0..3 {
    tab.key_repeat(key)
    expect tab.screen() == pressed
  }
}
