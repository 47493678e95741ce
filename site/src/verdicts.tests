import ./lake { Lake }

// The vane's top is at (86, 15.2), and the bell's is at (56, 31.14).
fn lake_1_with(mark: Mark) -> Search {
  var hunt = Search(Lake(1))
  expect hunt.ping(50) and hunt.ping(62) and hunt.add_mark(mark)
  hunt
}

test "a mark is right from 1.5 m away and no further, but only once the search is over" {
  (position, depth, is_right) = each(
    (86, 1670, true),
    (86, 1671, false),
    (86, 1370, true),
    (85, 1631, true),
    (85, 1632, false),
    (88, 1520, false),
  )
  mark = Mark { position, depth }
  var hunt = lake_1_with(mark)
  expect on_mark(hunt, mark) is none and score(hunt) is none
  expect hunt.lower_hook(1) and hunt.lower_hook(2) and hunt.lower_hook(3)
  expect on_mark(hunt, mark) == (if is_right { Verdict.right } else { Verdict.wrong })
  expect score(hunt)?.vanes_marked == (if is_right { 1 } else { 0 })
}

test "the bell's echoes that count are those that came straight back and aren't discounted" {
  // From 50 m, the bell's own echo is at 31.71 m, and its ghost is at 32.8 m.
  (position, depth, is_discounted, expected) =
    each((56, 3110, false, 2), (56, 3110, true, 1), (50, 3280, false, 0))
  var hunt = lake_1_with(Mark { position, depth })
  [first, ..] = survey.arcs(hunt.log, [], hunt.marks).filter(arc => arc.is_set_aside)
    else panic("nothing is set aside")
  if is_discounted { hunt.toggle_discount(first.id) }
  expect hunt.lower_hook(56)
  expect score(hunt)?.bell_echoes_set_aside == expected
}
