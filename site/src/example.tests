import test_tabs { css, open_tab, wait }

test "the first screen shows one example of each kind, and they can't be answered" with test_tabs {
  tab = open_tab("/")
  tab.set_frame_rate(2)
  wait(1s)
  tab.press("s")
  expect tab.name_of(css("#casts")) == "Two casts of 5 rooms, side by side"
  wait(3s)
  expect tab.is_visible("Example: the same burrow. Every room lines up.")
  wait(7s)
  expect tab.is_visible("Example: mirror images. No turn lines up every room.")
  tab.click("Start")
  wait(10s)
  expect tab.name_of(css("#casts")) == "Two casts of 5 rooms, side by side"
  expect not tab.has_text(css("main"), "Example")
}

test "the example holds still for those who ask" with test_tabs {
  tab = open_tab("/")
  tab.set_reduced_motion(true)
  tab.reload()
  wait(4s)
  expect tab.is_visible("Example: are these the same burrow?")
  expect tab.name_of(css("#casts")) == "Two casts of 5 rooms, side by side"
}
