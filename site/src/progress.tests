import test_tabs { css, wait }

import ./made_up { steady_answers }
import ./playing { Player }

test "the strip and the badgers stay with a generation until its last pair is settled"
    with test_tabs {
  player = Player(answers: steady_answers(15))
  tab = player.tab
  dealt = player.call_pair()
  wait(1s)
  tab.press(if dealt.kind == :same { "m" } else { "s" })
  expect tab.texts(css(".progress p")) == ["Generation 2 of 6 · 6 rooms"]
  expect tab.count(css(".progress .right")) == 7
    and tab.count(css(".progress .wrong:last-child")) == 1
  expect tab.count(css(".badger")) == 2
  tab.click("Next")
  expect tab.texts(css(".progress p")) == ["Generation 3 of 6 · 7 rooms"]
  expect tab.count(css(".progress .right")) == 0 and tab.count(css(".badger")) == 3
}
