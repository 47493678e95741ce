import test_tabs { css, wait }
import ./playing { ink, open_game, point_to }

with test_tabs

test "the boat is drawn where it's been rowed to" {
  tab = open_game()
  tab.type("Boat", "70")
  wait(2s)
  expect ink(tab, "moving", 68.5, -0.2).a == 255
  expect ink(tab, "moving", 30.0, -0.2).a == 0
}

test "dragging rows the boat as far as the shore, and stops when the button is let go" {
  tab = open_game()
  point_to(tab, 62.0, -3.0)
  tab.pointer_down()
  expect tab.value("Boat") == "62"
  point_to(tab, 101.0, -3.0)
  tab.pointer_up()
  point_to(tab, 20.0, -3.0)
  expect tab.value("Boat") == "99"
}
