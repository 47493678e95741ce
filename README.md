# The Bell Under the Lake

A village lies under a reservoir, and its bell is still down there. You row across the water and send pings,
work out from their echoes where the bell rests, and lower a hook to raise it. The game is a web page written in
Stet, whose pages are experimental. It has only been tried in Chromium.

    stet run --watch    # serves it on port 8080, and needs Node 22.15 or later
    stet test           # runs the tests, of which the page's need Chromium
    stet test --scripts # also runs the scripts in test/, which need Python 3.10 or later
    stet prove          # proves the claims

## A first search

Open the page with nothing saved, and use the Boat and Sight sliders. Once you've clicked one, the arrow keys move
it a step at a time.

1. Set Boat to 50 m, and press Ping. Each echo is drawn as an arc.
2. Ping from 62 m. The advice is headed "Two arcs may cross by chance".
3. Ping from 70 m, and let the wave pass. Gold arcs from all three pings now meet at the bell.
4. Set Boat to 56 m and Sight to 31.1 m, which puts the sight where they meet. "Gold at the sight" reads
   "3 pings", and you have 13 pings left.
5. Press Lower hook. The page says "You found it 56 m along and 31.1 m down, with 3 pings and 1 hook."

## How to play

You can click or drag on the lake to move the boat and the sight that hangs under it. Pointing at the sky moves
only the boat. The boat stops at whole meters from 1 to 99, and the sight goes from 2 to 42 m down.

| Key | What it does |
|-|-|
| Left and right | They row the boat. |
| Up and down | They move the sight. |
| P | It sends a ping. |
| Comma and full stop | They pick an earlier or a later echo, and go round at the ends of the trace. |
| G | It presses Study gold here. |
| D | It discounts the picked echo, or restores it. Holding it counts as one press. |
| M | It makes a mark, or removes one. Holding it counts as one press. |
| H | It lowers the hook. |
| ? | It opens the help. |

### The lakes

There are 365 lakes, and the first comes again after the last. Each gives you three hooks. A place can be pinged
once and hooked once.

| Lakes | Weathervanes | Pings |
|-|-|-|
| 1 | 1 | 16 |
| 2 and 3 | 2 | 12 |
| 4 to 6 | 3 | 9 |
| 7 to 365 | 4 | 7 |

The bell lies in the open, on the mud. At least three positions that are 8 m or more apart hear an echo straight
from its top, and a hook can reach it. Weathervanes ring as it does, but they stand on roofs.

### Pings and echoes

Each echo of a ping leaves a blip on the trace. The log keeps every ping in order, and opens any earlier trace.
A delay gives only a distance, so the chart draws each echo as an arc around the place that was pinged.

An echo takes the color of the hardest thing that it touched, which is green for mud, blue for stone and gold for
metal. The boxes beside the trace hide a color's arcs, though they still count. An echo that bounced twice is a
ghost, and its blip is low and wide. Click a blip to pick it, or double-click to discount it, which takes its arc
off the chart.

Every echo follows a real, unblocked path, and its range is half of that path's length. Distances are rounded
down to a centimeter, and a ping hears out to 60 m. Sound bounces once or twice. It leaves a face as it would a
mirror, to within one degree, while a corner scatters it every way. The corners are the joints in the ground, the
corners of roofs, the two at the top of the bridge, and the tops of the vanes and the bell.

There are no echoes off the water's surface, off a face under 3 m long, or from one corner to another, and faint
double bounces are left out. Weeds, doors and windows are decoration, and sound treats the bell as a triangle.

### The sketch

The chart sketches green slopes and blue roofs where enough arcs cross, and leaves the gold ones to you. A point
needs three arcs of one color, from different pings. A blue point needs one more for every 7 pings that have blue
arcs, and a green point for every 14 that have green ones. A ping has no say in that number if it's more than 60 m
from the point, in a straight line from the boat.

### The sight and the marks

A gold arc passes through a place if it comes within 40 cm. The sight counts the pings that have a charted gold
arc through it, and then any others that have only set-aside ones, as in "2 pings, 2 set aside".

Study gold here takes you from those arcs to their blips. It goes through them by ping and then by delay, whether
or not they're set aside. It takes the first after the picked echo, goes round at the end, and skips discounted
echoes.

Where gold arcs meet over a roof, press Mark vane to be rid of them and their false crossings. A mark goes at the
sight, anywhere, at no cost, and a lake allows as many as it has weathervanes. With the sight at most 1 m from a
mark, the same button removes the nearest, or the western and then the shallower of equals.

A gold arc that passes through a mark is set aside, even if its ping comes later. It leaves the chart, but shows
in grey while it passes through the sight, since it may be the bell's. Its blip turns pink, and can still be
picked and discounted. A discounted echo is never set aside.

The list of marks runs from west to east, shallower first. An arc that two marks share counts for both, and a new
ping's arcs count once its wave has passed. Choosing a mark moves the boat and the sight there, except while a
hook is going down.

### Hooks and knocks

A hook is spent as it starts down. It catches the bell if it's at most a meter to the side of the bell's top, with
nothing but water straight down to that depth, and from there across. Otherwise it stops on the first thing under
the boat, and leaves a cross in that thing's color.

A miss knocks as it lands, on mud, stone or a weathervane alike. The bell answers if its top is at most 10 m from
where the hook stopped, rounded down to a centimeter, with only water on the straight line between them. Nothing
else answers, and there are no double bounces. So silence means that the bell is either further off or hidden.

The advice for an answered miss ends with the distance, as in "The bell echoes the knock from 4.0 m away." The
chart has a bold gold circle of that radius around the cross, whichever arcs are hidden, and the top of the bell
is somewhere on it. The last hook gets its circle too, but the closing message doesn't mention it.

The cross, the advice and the circle appear as the hook lands. A reload or another tab doesn't show a hook going
down, so there it has landed at once, even if that ends the search.

A knock isn't a ping. It costs none, has no row in the log and no blip, and can't be discounted or set aside. The
sight and the sketch don't count it.

### The end of a search

A search ends when a hook catches the bell, or the last one misses. The valley is then revealed, and any blip will
show the path that it really took. The circles turn thin and stop short of the bell's place, and they and the
crosses stay until the next lake. On a narrow chart, a bell that wasn't raised is drawn up to 1.6 times its size.

Marks can change until the search is shown to be over, so they still can while the last hook is going down, and
other tabs take in those last changes. A mark is then right if it's at most 1.5 m from a weathervane's top. If
there are any marks, right or wrong, the page says how many vanes were marked, and whether any of the bell's direct
echoes were set aside.

The next lake starts with no marks. The boat, the sight and the hidden colors stay as they were, until a reload.

### Saving, and other tabs

Each move is saved in the browser at once, and a reload brings back the search and the count of bells. Marks are
dropped only when their search is. A knock is worked out again from the saved hook, so misses in older saves get
theirs too.

Tabs share one voyage, and the one that's furthest on leads, so to start again, close them all before you clear the
site's data. Each tab takes in the other's moves, and the save gets all that it has room for. A move that was meant
for a lake that another tab has left is dropped. Between tabs, the newer save's marks win. A save from before there
were marks opens with none, and takes none from an open tab.

The bell never moves under a saved search, because a save has fingerprints of its lake and its echoes. If the lake
differs, its search starts again. If only the echoes do, the pings, hooks and marks are kept and the discounts are
dropped, since they could fall on the wrong echoes. A save from before the fingerprints loses its discounts in the
same way.

### The screen and the sound

On a phone that's held sideways, or any window that's at most 480 pixels tall and at least 528 wide, the controls
stand beside the chart. A drag on the chart still rows, and a swipe anywhere else scrolls to the rest.

With reduced motion on, the boat and the bell jump to their places, though a hook takes as long to land. In a
high-contrast theme the chart and its marks keep their own colors, and the picked blip takes the color of the
theme's text. If the browser's graphics are reset, the whole chart comes back by itself.

Sound off silences every open tab at once. What was playing, or was still to come, doesn't resume with Sound on.

## Limits

- The foot of a wall sends no echo, though in real water that right angle would be loud.
- Even the 60 joints in the 365 lakes that are dead straight scatter sound. Their arcs still pass through real mud.
- The sketch is a guess. It can show false points, and it can miss a roof or lose one. A nearby ping can raise the
  number of arcs that a point needs, and any ping can help another crossing to take them, since each is used once.
- The sketch can depend on the order of the pings.
- A knock's circle is cut off at the chart's edge, as an arc is. The bell is always on the part that shows.
- There's no message when a save can't be used. One that's damaged starts again at lake 1.
- When storage is full, the page says so and play goes on, but a reload loses those moves.
- Tabs agree unless they move at the same instant. Then each lists its own ping first, and a reload gives the order
  that was saved last. If both spend the last ping, or both end the search, only one of those moves is saved, and a
  discount or a change to the marks can be lost too.
- If another tab ends the search while this tab's hook is going down, and this tab goes straight on, the hook is
  seen to sink in the next lake, and may toll its bell. No hook is spent there.

## What's proved, and what's only tested

The proofs cover the game's rules, and not the page. That the page passes each move on, saves it, and shows and
draws the right answer is only tested. The proofs also go by the valley's lists of solids, faces and corners, and
it's only tested that those match the valley which is drawn.

**Echoes.** It's proved that every echo in the log bounces off something solid as a face or a corner should send it,
has only water on the rest of its path, and has the right range and color. The path holds because each ping checks
every one that it considers, and drops any that fails. It's proved that a path counts as blocked only if it really
meets a solid, and that every listed corner answers if it's in earshot across open water. It's proved that every
ghost's blip is wider than any single bounce's, and is lower too if its range is over 7.5 m.

It's only tested that nearer ghosts are lower, and that faces and double bounces answer when they should. Those
tests cover all 99 positions in all 365 lakes. Each ping is compared with a separate model, and each bounce has to
be within a millimeter of the model's. They may differ over a path that's within a millimeter of being blocked, or
2.5 cm of the end of earshot, and those differences come to under 1% of any lake's echoes. The colors and shapes
that the page draws are tested on a few pings of lake 1.

**The log.** It's proved that a ping goes on the end of the log with all that it heard, and that one from a new place
is never refused while the search is on and has pings left. It's proved that while a tab stays open, no move and no
other tab's save shortens or reorders its lake's log, or takes it back to an earlier lake. The lake changes only
once its search is over, or when another tab saves a later one. This covers the methods of `Expedition`, which are
all that the page uses to change a search. No proof stops later code from going round them, or from putting back an
old copy.

**The bell's place.** It's proved that every lake has its three listening positions, with open water to the bell, and
one from which a hook can reach it. That holds because each place is checked as the lake is built. It's only tested,
on all 365 lakes, that a place is found, that the bell stands in the mud and clear of the buildings, that a hook
from a meter to either side also catches it, and that each lake is still the one that was released.

**Hooks and knocks.** It's proved that a hook catches the bell, and that its knock is answered, just when the rules
say, so a knock has no part in the catch. It's proved that a circle of the knock's range passes within a centimeter
of the top of the bell, and that lowering a hook doesn't change the log, the marks or the discounts.

It's only tested that a hook can be lowered at any new place while the search is on, and that a catch wins, even on
the last hook. Where a miss stops is only tested too, at every position in every lake, where its echo is also
compared with a separate model. When the circles appear, how they look and that the sight ignores them are only
tested.

**Arcs and marks.** It's proved that every logged echo is exactly one of charted, set aside and discounted, as the
rules give, whatever order the marks and discounts came in. Each that isn't discounted has an arc at its own range,
centered on its own ping. It's proved that a mark is accepted just when there's one to spare and none in reach of
the sight, wherever the vanes are. Making or removing one changes nothing else in the search, and no ping, hook or
discount changes the marks. Which mark the sight removes, the order of the list and the order of Study gold here
are proved too. Finding the arcs at the sight, and the counts there and in the list, are only tested.

It's proved that no mark is judged or scored until the search is over, and that it's then judged by its distance
from the vanes' tops. Finding those tops, and the two counts at the end, are only tested. So is that no mark is
judged while the last hook is going down, or can be changed once the end is shown.

**Saving.** It's proved that a tab which reads another's save of the same lake drops any mark that the other removed,
that it loses none to a save from an earlier lake or from before there were marks, and that it takes none on to the
next lake. The fingerprints are checked on every load. They and the rest of saving and sharing are only tested,
including that a tab gains all of the other's marks, and that other tabs and older saves get their knocks.

**The sketch.** It's proved that a ping from out of earshot doesn't change how many arcs a point needs. What that
number is, that the sketch goes by it, and the finding and joining of the points are only tested.

**The page.** The sight, the drawing, the layout, the controls and which blip a click picks are only tested. So are
the silence after Sound off, the return from a graphics reset and the high-contrast themes. Phones and themes were
only emulated, and no test checks what the tones are.

## The code

The code is all in site/src, with the tests beside it, and the page's layout is in site/style.css. The scripts in
test/ drive the built page to do what Stet's page tests can't: they listen, restart the GPU, force the colors and
read screenshots.

| Files | Job |
|-|-|
| geometry, scene, buildings, village, lake | These build the hidden valley, and place the bell. |
| blocking | This proves that only a solid blocks a line. |
| routes, reflection, echoes | The first proposes paths for sound, and the others decide which are real. |
| boat, sight, hook, marks | These say where the boat and the sight can be, what one hook does, and what a mark is. |
| search, expedition, voyage | These have a search's rules, what the page may do to it, and the form of a save. |
| survey, sketch, verdicts, advice, wording, voices | These work out what the player is shown and told. |
| saving | This holds the expedition, saves each move and follows other tabs. |
| game, helm, arcs, study | These hold what's on show: the search, the boat and the sight, the arcs, and the open trace. |
| moves, keys, pointer | These act on what the player does. |
| playback, sounds | These time a ping's wave and a hook's fall, and play their tones. |
| app, controls, recorder, logbook, mark_list, readings, guide, help | These are the page and its panels. |
| chart, canvases, misses, overlays | The first stacks the chart's layers, which are in the others. |
| motion, paint and paint_… | These paint the canvases. |
| playing.tests, samples.tests | These have the steps, scenes and searches that the tests share. |
| acoustics.tests, outlines.tests, released_lakes.txt | These are the tests' own model of sound, and their record of the lakes. |

The page uses Stet's look, icons, dialog and shortcuts, and extra/data_table for the log and the marks. It leaves
out extra/zoomable, because dragging the chart and the arrow keys already row the boat. It has no toasts or
tooltips, because a hook's result and each hint need to stay on the screen.
