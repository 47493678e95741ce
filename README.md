# The Bell Under the Lake

A village lies under a reservoir, and its bell is still down there. You have a rowboat, a few pings
and three hooks. This is a web page written in Stet, whose pages are experimental. It has only been
tried in Chromium.

    stet run --watch    # serves it on port 8080, and needs Node 22.15 or later
    stet test           # runs the tests, of which the page's need Chromium
    stet prove          # proves the claims

## How to play

1. **Row and ping.** Click or drag on the lake, or use the sliders or the arrow keys. Then press Ping,
   or P. A delay gives only a distance, so each echo is drawn as an arc.
2. **See where arcs agree.** The chart sketches green slopes and blue roofs where enough of them
   cross. The gold arcs come from metal, and are left to you. The sight counts the pings whose gold
   arcs pass through it.
3. **Discount the ghosts.** An echo that bounced twice leaves a low, wide blip on the trace.
   Double-click it to take its arc off the chart. The log opens any earlier trace.
4. **Lower the hook** within a meter of the bell. Weathervanes ring too, but they stand on roofs,
   and the bell lies on the mud.

At the end the valley is revealed, and any blip will show the path that it really took. There are
365 lakes. The first has one weathervane and allows 16 pings, and from the seventh there are four
vanes and 7 pings. A place can be pinged once and hooked once. Progress is kept in the browser.

## The rules, and what's proved

**Every echo follows a real, unblocked path** (`echoes.stet`, `scene.stet`, `geometry.stet`).
- Proved: every echo in the log bounces at points that belong to solids in the scene, and its range is
  half the length of that path, with distances rounded down to a centimeter. No point between the ends
  of any leg is in or on a solid. That covers fractional points too.
- Only tested: that a bounce off a face keeps the law of reflection, that the echoes which should be
  heard are, and that the solids match the outlines which are drawn.
- The model has one or two bounces, and none off the water's surface. It leaves out echoes from beyond
  60 m, and faint double bounces. Weeds, doors and windows are decoration, and to sound the bell is a
  triangle.

**The log keeps every ping in order** (`search.stet`).
- Proved: a ping goes on the end of the log with all that it heard, and leaves the earlier entries as
  they were. Hooks and discounts don't change the log. A ping from a new place is never refused while
  the search is on and has pings left.
- Only tested: that the page lists the log in that order, and that it survives a reload or a second tab.
  Each lake has its own log.

**Three positions can hear the bell directly, and a hook can reach it** (`lake.stet`, `boat.stet`).
- Proved: in any lake, there are three positions at least 8 m apart whose pings record an echo straight
  from the point that's called the crown, and one from which a hook has open water all the way to it.
  That holds because each place is checked as the lake is built. A hook wins just when it can reach
  the crown, and never from more than a meter away.
- Only tested, but on all 365 lakes: that a place is found, that the bell is what stands there, and that
  a hook from a meter to either side also catches it.

The sketch is a guess, which ghosts and chance crossings can fool. It's only tested, as are the sight,
the drawing and the controls. No test listens to the sound.

## The code

It's all in site/src.

| Files | Job |
|-|-|
| geometry, scene, buildings, village, boat, lake | The hidden valley, and where the bell goes |
| routes, echoes | One proposes paths for sound, and the other decides which are real |
| search, voyage | A search's rules, and what's saved |
| survey, sketch, advice, wording, voices | What the player is shown and told |
| game, keys, sounds | The page's state, and what acts on it |
| app, chart, controls, recorder, logbook, readings, guide, help | The views |
| motion, paint and paint_… | The canvases |

The page uses Stet's look, icons, dialog and shortcuts, and extra/data_table for the log. It leaves out
extra/zoomable, because dragging the chart and the arrow keys already row the boat. It has no toasts or
tooltips, because a hook's result and each hint need to stay on the screen.
