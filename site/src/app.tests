import test_tabs { css, wait }
import ./playing { advice, aim, open_game, ping_from, resume_game }

with test_tabs

test "the sound stays off after a reload" {
  tab = open_game()
  tab.click("Sound on")
  tab.reload()
  expect tab.is_visible("Sound off")
}

test "the tale gives way to the first ping, and the advice follows the search" {
  tab = open_game()
  expect tab.count(css(".tale")) == 1 and advice(tab)[0] == "Send a ping"
  ping_from(tab, [40])
  expect tab.count(css(".tale")) == 0 and advice(tab)[0] == "Each echo is an arc"
  ping_from(tab, [50, 60])
  expect advice(tab)[0] == "Follow the gold"
}

test "the advice and the help teach marking, and don't count on sketched mud" {
  tab = resume_game(
    each(
      `{"pings": [40, 50, 60]}`,
      `{"lake": 7, "pings": [1, 2, 3, 4, 5, 6, 7]}`,
      `{"hooks": [86]}`,
    )
  )
  expect advice(tab)[1].contains("press Mark vane") and not advice(tab)[1].contains("green mud")
  tab.click("How to play")
  expect tab.has_text(css(".help"), "press Mark vane")
}

test "the help warns that the sketch isn't sure of a roof" {
  tab = open_game()
  tab.click("How to play")
  expect tab.has_text(css(".help"), "It can miss a roof, or lose one.")
}

test "random clicks and keys don't break the page" {
  set_time_limit(120s)
  open_game().run_random_steps(40)
}

test "the first search in README.md works just as it's shown" {
  set_time_limit(120s)
  tab = open_game()
  ping_from(tab, [50, 62])
  expect advice(tab)[0] == "Two arcs may cross by chance"
  ping_from(tab, [70])
  aim(tab, (56, 3110))
  expect tab.texts(css("#agreeing")) == ["3 pings"] and tab.texts(css("#pings-left")) == ["13"]
  tab.click("Lower hook")
  wait(2500ms)
  expect advice(tab)[1] == "You found it 56 m along and 31.1 m down, with 3 pings and 1 hook."
}
