import ./lake { lake_count }

type Tab = west | east
type Place = Int where 1 <= it <= 9
type Step = ping(Tab, Place) | hook(Tab, Place) | mark(Tab, Place) | follow(Tab)

test "tabs that save over each other keep their own pings, and then settle" (steps: List<Step>) {
  // This lake allows only seven pings, so they can run out.
  var saved = Voyage { lake: 7 }
  var tabs = [Expedition(saved), Expedition(saved)]
  for step in steps {
    before = [tabs[0].record().pings, tabs[1].record().pings]
    match step {
      :ping(tab, place) => if tabs[Int(tab)].ping(place) { saved = tabs[Int(tab)].record() }
      :hook(tab, place) => if tabs[Int(tab)].lower_hook(place) { saved = tabs[Int(tab)].record() }
      :mark(tab, place) => {
        mark = Mark { position: place, depth: 2000 }
        if not tabs[Int(tab)].add_mark(mark) { tabs[Int(tab)].remove_mark(mark) }
        saved = tabs[Int(tab)].record()
      }
      :follow(tab) => if tabs[Int(tab)].follow(saved) is some(fuller) { saved = fuller }
    }

    for i, tab in tabs { expect tab.record().pings.starts_with(before[i]) }
  }

  newest_marks = copy (saved.marks else [])
  for edit tab in tabs {
    if tab.follow(saved) is some(fuller) { saved = fuller }
  }

  settled = saved.replay()
  for edit tab in tabs {
    // The save has every move that either tab made, unless it has no room for it.
    expect tab.hunt.log.all(ping => settled.ping_refusal(ping.position) is not none)
    expect tab.hunt.casts.all(cast => settled.hook_refusal(cast.position) is not none)
    expect tab.follow(saved) is none
    expect tab.hunt.marks == newest_marks and settled.marks == newest_marks
    if tab.hunt.pings_left() > 0 and tab.hunt.outcome() == :searching {
      expect tab.record().pings.sorted() == saved.pings.sorted()
    }
  }
}

test "a discount stays with its echo, when two tabs have their pings in different orders" {
  var ours = Expedition(Voyage { pings: [62, 30, 10] })
  var theirs = Expedition(Voyage { pings: [30, 62] })
  ours.toggle_discount(EchoId { ping: 0, echo: 1 })
  ours.toggle_discount(EchoId { ping: 2, echo: 2 })
  theirs.toggle_discount(EchoId { ping: 0, echo: 3 })
  expect ours.follow(theirs.record()) == ours.record()
  expect ours.hunt.discounted == [EchoId { ping: 2, echo: 2 }, EchoId { ping: 1, echo: 3 }]
}

test "another tab's winning hook comes after its pings" {
  var ours = Expedition(Voyage {})
  expect ours.follow(Voyage { pings: [50], hooks: [56] }) is none
  expect ours.hunt.log.size == 1 and ours.hunt.outcome() == :raised
}

test "the first lake follows the last, in this tab and in another that's left behind" {
  last = Voyage { lake: lake_count, earlier_bells: 300, hooks: [74] }
  var ours = Expedition(last), theirs = Expedition(last)
  expect ours.sail_on() and ours.follow(last) == ours.record()
  expect theirs.follow(ours.record()) is none
  for tab in [ours, theirs] { expect tab.hunt.lake.number == 1 and tab.past.bells == 301 }
}

const vane = Mark { position: 26, depth: 1890 }

test "a removed mark stays removed, even when the save has to be given a ping" {
  var ours = Expedition(Voyage { pings: [62, 30], marks: [vane] })
  fuller = ours.follow(Voyage { pings: [62], marks: [] }) else panic("a ping wasn't saved")
  expect fuller.pings == [62, 30]
    and fuller.replay().marks.is_empty()
    and ours.hunt.marks.is_empty()
}

test "marks outlast a save from a version that has none, and are saved again" {
  var ours = Expedition(Voyage { pings: [62], marks: [vane] })
  fuller = ours.follow(Voyage { pings: [62, 30] }) else panic("the mark wasn't saved")
  expect fuller.pings == [62, 30] and fuller.replay().marks == [vane] and ours.hunt.marks == [vane]
  expect ours.follow(fuller) is none
}

test "marks outlast a save from a different valley, as the rest of their search does" {
  var ours = Expedition(Voyage { pings: [62], marks: [vane] })
  _ = ours.follow(Voyage { marks: [], lake_fingerprint: 0 })
  expect ours.hunt.log.size == 1 and ours.hunt.marks == [vane]
}
