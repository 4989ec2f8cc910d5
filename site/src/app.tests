import test_tabs { css, open_tab, wait }

import ./framing { Frame }

test "there's plaster wherever a room should be" with test_tabs {
  tab = open_tab("/")
  wait(100ms)
  box = tab.bounding_box(css("#casts"))
  frame = Frame { width: box.width, height: box.height }
  for spot in sample().flat_map(cast => frame.room_spots(cast)) {
    expect tab.color_at(css("#casts"), spot.x, spot.y).r > 140
  }

  expect tab.color_at(css("#casts"), frame.width / 2.0, frame.height / 2.0).a == 0
}
