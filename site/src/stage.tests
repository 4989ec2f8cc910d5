import test_tabs { css, wait }

import ./playing { Player }

with test_tabs

fn frame_of(player: Player) -> Frame {
  box = player.tab.bounding_box(css("#casts"))
  Frame { width: box.width, height: box.height }
}

test "there's plaster wherever a room should be" {
  player = Player()
  pair = player.call_pair()
  wait(100ms)
  frame = frame_of(player)
  for spot in staging.side_by_side(pair).flat_map(cast => frame.room_spots(cast)) {
    expect player.tab.color_at(css("#casts"), spot.x, spot.y).r > 140
  }

  expect player.tab.color_at(css("#casts"), frame.width / 2.0, frame.height / 2.0).a == 0
}
