# Reviews

## 2027-01-08, at e73e988

Two small bugs were found, both in the page. None was found in the echoes, the hooks or the knocks.

### What was tried

- **The rules,** against a separate model in exact fractions: the hook, its knock and the bell's direct echo at
  all 99 positions in all 365 lakes, and the paths and ranges of 109,459 echoes. All agreed.
- **The built page in Chromium,** on a save in each of the 365 lakes. Its echo counts, last trace, advice and
  circles matched the native code's.
- **Playing** with the mouse, keys and emulated touch: the ticket's cases, double clicks, a drag off the chart,
  keys under the help, a win on the last hook, a full log of 16 pings, and widths from 280 to 1920 pixels.
- **Saving:** two tabs, reloads, Back, going on from lake 365, a save that's cut short or has impossible moves,
  and storage that's full or forbidden.

### Bugs

**1. On a phone held sideways, the chart fills the screen and the controls are all but out of reach.**
- Input: open the page on a touch screen of 844 by 390 pixels, and swipe up to get to Ping. This was Chromium's
  emulation, and not a real phone.
- Right: Ping and Lower hook are on the screen, or an ordinary swipe brings them there. A phone has no keys, so
  there's no playing without them.
- Seen: the chart is 429 pixels tall, and Ping starts 499 pixels down. A swipe on the chart moves the boat and
  the sight, and doesn't scroll. One on the header scrolled 29 pixels, which left nearly nothing but chart. Only
  a swipe in the 10-pixel margin at the side reached the controls. Held upright, the page is fine.

**2. A hook can go on down into the next lake, and toll that lake's bell.** It takes two tabs, and three moves
within 2 seconds.
- Input: open lake 40 in two tabs. In the first, lower the hook at 47 m. While it's going down, lower the
  second tab's at 62 m, which raises the bell. The first tab now offers Next lake, so press that.
- Right: lake 41 opens at "Send a ping", with no hook in the water. That hook was meant for lake 40, and it is
  dropped if the second tab is the one that goes on.
- Seen: lake 41 opens at "The line pays out", with a hook sinking at 47 m and Ping disabled. That's over lake
  41's bell, so the victory toll plays as it lands, though no bell is raised and all three hooks are left. The
  save is right.

### For the owner to decide

README.md names each of these, and each was seen.

- **A blocked knock reads just like a far miss.** In lake 81 a hook at 54 m stops 3.5 m from the bell, and gets
  no word of an echo, so a player may search elsewhere. Of the 716 near misses that are silenced, 707 are on a
  roof or a bridge. This follows SPEC.md over the ticket, and is the open question in README.md.
- **Progress can be lost without a word.** With storage full, a ping, a mark and a hook all seemed to be kept,
  and were gone after a reload. A save of lake 40 with 39 bells, cut short, opened as lake 1 with none.
- **A raised bell can be lost if two tabs spend the last hook at the same instant.** In lake 40, after misses at
  5 and 6 m, one tab hooked at 62 m and the other at 59 m. The first said "The bell is raised", and after a
  reload, "The lake keeps its bell". That took a script to time.
- **A second tab shows the valley 2 seconds early,** while the first can still mark. A mark made then counted
  as right. That only lets players cheat themselves.

## 2027-01-08, a second review, at 8ea3118

This one looked where the first didn't. It found three small bugs in the page, none of which loses a move or gives
a wrong count. The sketch, under "For the owner to decide", is likelier than any of them to cost a player a hook.
The first review's two bugs weren't tried again, and the code hasn't changed since.

### What was tried

All of it was on the built page in Chromium. "The seven pings" are from 7, 21, 36, 50, 64, 79 and 93 m.

- **Marks,** against a separate model, with the seven pings in all 365 lakes: 1,432 marks, the sight's counts, Study
  gold here, a discount, and after a reload the list, the verdicts and the closing counts. All agreed.
- **The valley as it's drawn,** against those pings' paths. None goes through anything that's drawn solid.
- **The trace:** 370 clicks and 370 taps inside blips, each of which picked a blip that's drawn there, and a double tap.
- **Two tabs taking turns** for 800 random moves over 11 lakes, with one frozen at times. At all 40 checks both showed
  what a fresh tab did, down to the pixels of the arcs.
- **The browser:** the keys with the focus on nine different controls, the sound's output, large fonts, high contrast,
  and a graphics reset. Memory grew by 2 MB over 30 lakes, and the slowest move with a full log took 0.24 s.

### Bugs

**1. After the browser's graphics are reset, the chart stays blank.**
- Input: open lake 40 with the seven pings, in a Chromium that draws canvases on the GPU, and restart its GPU process,
  as a driver's reset would. This was forced with DevTools' `Browser.crashGpuProcess`, on SwiftShader.
- Right: the chart is drawn again once the browser has restored its canvases, since the search is still on.
- Seen: the sky, the water, the sketch and every arc but those at the sight were gone, and rowing didn't bring them
  back. Choosing another ping in the log brought back the arcs and the sketch. In a finished search the valley stayed
  missing, and the sky and the water did even in the next lake. A reload mends it, and nothing is lost.

**2. Sound off doesn't stop the bell.**
- Input: in lake 40, lower the hook at 62 m, and press Sound off at the bell's first stroke.
- Right: silence, since the button now reads "Sound off".
- Seen: the bell struck twice more at full volume, about 1.3 and 2.8 s after the press, and then rang on for some
  seconds. That was measured at the page's audio output.

**3. In a light high-contrast theme, the picked blip vanishes and the marks are hard to see.**
- Input: emulate `forced-colors: active` with a light scheme. In lake 40 with the seven pings, mark (70, 15.5), and
  press the full stop key to pick a blip.
- Right: the picked blip stands out, since it's the one that Discount acts on, and the mark stands out from the water.
- Seen: the blip is white on white, so it seems to have left the trace. The mark is black on the dark water.

### For the owner to decide

- **The last ping can erase a true roof, and the advice then points at its weathervane.** In lake 7, the first six of
  the seven pings sketch a whole blue roof under the vane at (22, 17.7). The seventh, from 93 m, is out of earshot
  of that roof, yet all of it disappears. The advice now says to hook "where gold still meets, clear of the roofs",
  and the sight there glows with "5 pings". That hook is spent on "A weathervane". With these pings, the seventh wipes
  out all of the sketch under a vane in 28 lakes, and 57 lakes end with a vane that has no blue under it. It looks
  deliberate, since a roof takes four arcs from the seventh ping on, and that ping also cleared away false points.
  README.md calls the sketch a guess, but neither it nor the help says that a ping can take a roof away.
- **Right marks can put out the bell's glow.** With the seven pings and a mark exactly on each vane, the model has the
  bell fall from three or more charted pings to fewer in 11 lakes. It never loses them all, and the help warns of it.
- **Two tabs that move at the same instant can lose a mark, or differ on the log's order,** as README.md says. Marks
  at (26, 18.7) and (70, 15.3) left only the second, in both tabs. That took a script to time.
