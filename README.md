# The Bell Under the Lake

A village lies under a reservoir, and its bell is still down there. You have a rowboat, a few pings
and three hooks. This is a web page written in Stet, whose pages are experimental. It has only been
tried in Chromium.

    stet run --watch    # serves it on port 8080, and needs Node 22.15 or later
    stet test           # runs the tests, of which the page's need Chromium
    stet test --scripts # also runs the scripts in test/, which need Python 3.10 or later
    stet prove          # proves the claims

## How to play

1. **Row and ping.** Click or drag on the lake, or use the sliders or the arrow keys. Then press Ping,
   or P. A delay gives only a distance, so each echo is drawn as an arc.
2. **See where arcs agree.** The chart sketches green slopes and blue roofs where enough of them
   cross. The gold arcs come from metal, and are left to you. The sight counts the pings whose gold
   arcs pass through it.
3. **Discount the ghosts.** An echo that bounced twice leaves a low, wide blip on the trace.
   Double-click it to take its arc off the chart. The log opens any earlier trace. To get from a gold
   arc to its blip, put the sight on it and press Study gold here, or G.
4. **Mark the weathervanes.** They ring too, but they stand on roofs. Put the sight where gold arcs meet
   over a roof, and press Mark vane, or M. That sets those arcs aside, and their false crossings go too.
5. **Lower the hook** within a meter of the bell, which lies in the open, on the mud. If it just misses, the
   bell may echo its knock. The top of the bell is then somewhere on the gold circle around the hook's cross.

At the end the valley is revealed, and any blip will show the path that it really took. There are
365 lakes. The first has one weathervane and allows 16 pings, and from the seventh there are four
vanes and 7 pings. A place can be pinged once and hooked once, and a hook is spent as it starts down.

Progress is kept in the browser. Tabs share one voyage, and the one that's furthest on leads, so to
start again, close them all before you clear the site's data.

On a phone that's held sideways, or any window that's at most 480 pixels tall and at least 528 wide, the
controls stand beside the chart. Dragging on the chart rows, and a swipe anywhere else scrolls to the rest.

Sound off silences every open tab at once. What was playing, or was still to come, doesn't resume with Sound on.

If the browser's graphics are reset, the whole chart comes back by itself. In a high-contrast theme the chart
and its marks keep their own colors, and the picked blip takes the color of the theme's text.

## The sketch

- **A point needs three arcs** of one color, from different pings. A blue point needs one more for every 7 pings
  that have blue arcs and are within 60 m of it, and a green point for every 14 that have green ones.
- **A ping that's more than 60 m from a point has no say** in how many arcs that point needs. That's measured in
  a straight line from the boat, and is as far as a ping can hear.
- **It's a guess.** It can show false points, and it can miss a roof or lose one. A nearby ping can raise the
  number that a point needs, and any ping can help another crossing to take its arcs, since each is used once.

## Marks

- **Marking.** A mark goes at the sight, anywhere, at no cost, and a lake allows as many as it has
  weathervanes. With the sight at most 1 m from a mark, the same button removes the nearest, or the
  western and then the shallower of equals. Holding M, or D, counts as one press.
- **Setting aside.** A gold arc that passes within 40 cm of a mark is set aside, even if its ping comes
  later. It leaves the chart, but shows in grey while it passes through the sight, since it may be the
  bell's. Its blip turns pink, and can still be picked and discounted. A discounted echo is never set aside.
- **The sight** counts the pings that have a charted gold arc there, and then any others that have only
  set-aside ones, as in "2 pings, 2 set aside".
- **The list** runs from west to east, shallower first. An arc that two marks share counts for both, and a
  new ping's arcs count once its wave has passed. Choosing a mark moves the boat and the sight there,
  except while a hook is going down.
- **Study gold here** goes through the gold arcs at the sight, set aside or not, by ping and then by delay.
  It takes the first after the picked echo, goes round at the end, and skips discounted echoes.
- **The end.** Marks can change until the search is shown to be over, so they still can while the last hook
  is going down. Another tab shows the end at once, and still takes in those last changes. At the end a mark
  is right if it's at most 1.5 m from a weathervane's top. If there are any marks, right or wrong, the page
  says how many vanes were marked, and whether any of the bell's direct echoes were set aside.
- **Saving.** Marks are saved at once, and are dropped only when their search is. Between tabs, the newer
  save's marks win. A save from before there were marks opens with none, and takes none from an open tab.

## Knocks

- **The echo.** A hook knocks as it lands, on mud, stone or a weathervane alike. If it has missed, the bell
  answers when its top is at most 10 m away, with only water on the straight line between them. That's measured
  from where the hook stopped, and rounded down to a centimeter. Nothing else answers, and there are no double
  bounces. So silence means that the bell is either further off or hidden.
- **What's shown.** The advice for that miss ends with the distance, as in "The bell echoes the knock from 4.0 m
  away." The chart has a bold gold circle of that radius around the hook's cross, whichever arcs are hidden. The
  last hook gets its circle too, but the closing message doesn't mention it.
- **The end.** Once the valley is shown, the circles are thin and stop short of the bell's place, and they and the
  crosses stay until the next lake. On a narrow chart, a bell that wasn't raised is drawn up to 1.6 times its size.
- **When.** Both appear as the hook lands. A reload or another tab doesn't show a hook going down, so there it
  has landed at once, with its cross, its advice and its circle.
- **A knock isn't a ping.** It costs none, has no row in the log and no blip, and can't be discounted or set
  aside. The sight and the sketch don't count it.
- **Saving.** A knock is worked out again from the saved hook, so misses in older saves get theirs too.

## Limits

- **The foot of a wall sends no echo,** though in real water that right angle would be loud.
- **Every joint in the ground scatters sound,** as a corner does, even the 60 in the 365 lakes that are
  dead straight. Their arcs still pass through real mud.
- **A knock's circle is cut off at the chart's edge,** as an arc is. The bell is always on the part that shows.
- **There's no message when a save can't be used.** One that's damaged starts again at lake 1, and one
  from another version may lose its discounts or its search.
- **Tabs agree unless they move at the same instant.** Then each lists its own ping first, and a reload
  gives the order that was saved last. If both spend the last ping, or both end the search, only one of
  those moves is saved, and a discount or a change to the marks can be lost too.
- **A hook can be seen in the wrong lake.** If another tab ends the search while this tab's hook is going down,
  and this tab goes straight on, the hook is seen to sink in the next lake, and may toll its bell. No hook is
  spent there.
- **The sketch can depend on the order of the pings.**
- **When storage is full,** the page says so and play goes on, but a reload loses those moves.

## The rules, and what's proved

Two gaps apply to all of these rules.
- **The proofs cover the game's rules, and not the page.** That the page passes each move on, and shows and
  draws the right answer, is only tested. So is saving each move at once, and getting it back after a reload.
- **The proofs go by the valley's lists of solids, faces and corners.** That those match the valley which is
  drawn is only tested.

**Every echo follows a real, unblocked path** (`echoes.stet`, `reflection.stet`, `scene.stet`).
- Proved: every echo in the log bounces off something solid, and has only water on the rest of its path. Its
  range is half the length of that path, with distances rounded down to a centimeter.
- Proved: each bounce is off a corner, which scatters sound every way, or else leaves a face within one
  degree of where a mirror would send it.
- Both hold because each ping checks every path that it considers, and drops any that fails.

**The echoes that should be heard are heard** (`echoes.stet`, `blocking.stet`, `acoustics.tests`).
- Proved: a path counts as blocked only if it really meets a solid. Every listed corner answers, if it's
  within 60 m and has open water to the boat. The list has the joints in the ground, the corners of roofs, the
  two at the top of the bridge, and the tops of the vanes and the bell.
- Only tested, but on all 99 positions in all 365 lakes: that faces and double bounces answer too. Each
  ping is compared with a separate model, and each bounce has to be within a millimeter of the model's.
  They may differ over a path that's within a millimeter of being blocked, or 2.5 cm of the end of
  earshot. Those differences come to under 1% of any lake's echoes.
- An echo bounces once or twice. There are none off the water's surface, off a face under 3 m long, from
  one corner to another, or out of the right angle at a wall's foot. Echoes from beyond 60 m are left out, and
  so are faint double bounces. Weeds, doors and windows are decoration, and sound treats the bell as a triangle.

**Gold means metal, and low, wide blips bounced twice** (`echoes.stet`, `survey.stet`).
- Proved: an echo counts as the hardest thing that it touched, so it's metal just if it touched metal. Every
  double bounce's blip is wider than every single one's, and is lower too if its range is over 7.5 m.
- Proved: every echo that isn't discounted has an arc, at its own range and centered on its own ping.
- Only tested: that nearer double bounces are lower too, on every ping of every lake. The colors and
  shapes that the page draws are tested on a few pings of lake 1.

**Marks only set arcs aside, and give nothing away** (`marks.stet`, `search.stet`, `survey.stet`,
`verdicts.stet`).
- Proved: a mark is accepted just when there's one to spare and no other is within 1 m, wherever the vanes
  are. Making or removing one changes nothing else in the search, and no ping, hook or discount changes the
  marks. The sight removes the nearest mark, with ties settled as above.
- Proved: every logged echo is exactly one of charted, set aside and discounted. It's set aside just if it's
  gold, isn't discounted and passes within 40 cm of a mark, whatever order the marks and discounts came in.
- Proved: no mark is judged or scored until the search is over. Then a mark is right just if it's within
  1.5 m of a vane's top. Finding the tops, and the two counts at the end, are only tested.
- Proved: when a tab reads another's save of the same lake, it drops any mark that the other removed. It loses
  none to a save from an earlier lake, or from before there were marks. The next lake starts with none. That
  it gains all of the other's marks is only tested.
- Proved: marks are listed from west to east, and Study gold here takes the arcs in the order given above.
- Only tested: finding the arcs at the sight, and the counts there and in the list. So is that no mark is
  judged while the last hook is going down, or can be changed once the end is shown.

**A knock's echo is true, and changes nothing else** (`boat.stet`, `search.stet`).
- Proved: a hook gets an echo just if it missed, stopped at most 10 m from the top of the bell, and has nothing
  but water on the line to it. The echo's range is that distance, rounded down to a centimeter, so a circle of
  that radius passes within a centimeter of the top of the bell.
- Proved: lowering a hook doesn't change the log, the marks or the discounts, and the knock has no say in
  what the hook catches.
- Only tested, but on all 99 positions in all 365 lakes: that a miss stops on the first thing under the boat,
  and that its echo agrees with a separate model.
- Only tested: that nothing shows until the hook lands, that the sight doesn't count a circle, and that other
  tabs and older saves get theirs. So is that the circles are bold in a search, and leave the bell clear at the end.

**The log keeps every ping in order** (`search.stet`, `expedition.stet`, `app.stet`).
- Proved: a ping goes on the end of the log with all that it heard. One from a new place is never
  refused while the search is on and has pings left.
- Proved: while a tab stays open, no move and no other tab's save shortens or reorders its lake's log, or
  takes it back to an earlier lake. The lake changes only once its search is over, or when another tab saves
  a later one. This covers the methods of `Expedition`, which are all that the page uses to change a search.
  No proof stops later code from going round them, or from putting back an old copy.
- Only tested: that a reload brings back the whole log in order, and the count of bells. So is sharing between
  tabs: each takes in the other's moves, the save gets all that it has room for, and a move that was meant for
  a lake that another tab has left is dropped.

**Three positions can hear the bell directly, and a hook can reach it** (`lake.stet`, `boat.stet`,
`search.stet`).
- Proved: in any lake, there are three positions at least 8 m apart whose pings record an echo straight
  from the top of the bell, across open water, and one from which a hook can reach it. That holds because
  each place is checked as the lake is built.
- Proved: a hook that's lowered catches the bell just when it's at most a meter to the side of the bell's top,
  with nothing but water straight down to that depth, and from there across.
- Only tested: that a hook can be lowered at any new place while the search is on, and that a catch wins the
  search, even on the last hook.
- Only tested, but on all 365 lakes: that a place is found, that the bell stands in the mud and clear of
  the buildings, and that a hook from a meter to either side also catches it.

**The bell doesn't move under a saved search** (`voyage.stet`, `released_lakes.txt`).
- Tested: all 365 lakes are the ones that were released.
- Checked on every load, and tested: a save has fingerprints of its lake and its echoes. If the lake
  differs, its search starts again. If only the echoes do, the pings, hooks and marks are kept and the
  discounts are dropped, since they could fall on the wrong echoes. A save from before the fingerprints
  loses its discounts in the same way.

**A far ping never makes a point need more arcs** (`sketch.stet`).
- Proved: the number of arcs that a point needs is the same with or without a ping that's over 60 m from it.
- Only tested: what that number is, that the sketch goes by it, and the finding and joining of the points.

The sight, the drawing, the layout, the controls and which blip a click picks are only tested. So are the silence
after Sound off, the return from a graphics reset and the high-contrast themes, by scripts that drive the built
page. Phones and themes were only emulated, and no test checks what the tones are.

## The code

It's all in site/src. The scripts in test/ do what Stet's page tests can't: they listen, restart the GPU, force
the colors and read screenshots.

| Files | Job |
|-|-|
| geometry, scene, buildings, village, boat, lake | The hidden valley, and where the bell goes |
| blocking | A proof that only a solid blocks a line |
| routes, reflection, echoes | The first proposes paths for sound, and the others decide which are real |
| search, marks, expedition, voyage | A search's rules, what the page may do to it, and what's saved |
| survey, sketch, verdicts, advice, wording, voices | What the player is shown and told |
| game, keys, sounds | The page's state, and what acts on it |
| app, chart, controls, recorder, logbook, mark_list, readings, guide, help | The views |
| motion, paint and paint_… | The canvases |

The page uses Stet's look, icons, dialog and shortcuts, and extra/data_table for the log and the marks. It
leaves out extra/zoomable, because dragging the chart and the arrow keys already row the boat. It has no
toasts or tooltips, because a hook's result and each hint need to stay on the screen.
