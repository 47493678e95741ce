import test_tabs { wait }
import ./playing { advice, hook_from, open_game, open_lake_40, resume_game }

with test_tabs

test "a near miss is answered once the hook lands, and no sooner" {
  tab = open_lake_40()
  tab.type("Boat", "59")
  tab.click("Lower hook")
  wait(1900ms)
  expect not tab.screen().contains("knock")
  wait(200ms)
  expect advice(tab) == [
    "Only mud",
    "Your hook at 59 m stopped 34.6 m down. It has to come within a meter of the bell. The bell echoes the knock from 4.0 m away.",
  ]
}

test "a hook on stone is answered from 9.04 m, and not from 10.04 m" {
  tab = open_lake_40()
  hook_from(tab, 53)
  expect advice(tab) == [
    "A scrape of stone",
    "Your hook at 53 m stopped 32.8 m down. The bell lies in the open, on the mud. The bell echoes the knock from 9.0 m away.",
  ]
  hook_from(tab, 52)
  expect advice(tab) == [
    "A scrape of stone",
    "Your hook at 52 m stopped 32.8 m down. The bell lies in the open, on the mud.",
  ]
}

test "a hook that's 6 m to the side of the bell, but far above it, isn't answered" {
  tab = open_lake_40()
  hook_from(tab, 68)
  expect advice(tab)[1]
    == "Your hook at 68 m stopped 21.3 m down. The bell lies in the open, on the mud."
}

test "a hook on a weathervane is answered, with no pings sent" {
  tab = resume_game(`{"lake": 23}`)
  hook_from(tab, 69)
  expect advice(tab) == [
    "A weathervane",
    "Your hook at 69 m stopped 18.2 m down. Vanes ring too, but they stand on roofs. Put the sight there, and press Mark vane. The bell echoes the knock from 8.3 m away.",
  ]
}

test "a knock isn't answered through a roof, though the bell is only 5.5 m away" {
  tab = open_game()
  hook_from(tab, 53)
  expect advice(tab)[1]
    == "Your hook at 53 m stopped 26.5 m down. The bell lies in the open, on the mud."
}
