# Reviews

## 2027-01-08, at e73e988

Two small bugs were found, both in the page. None was found in the echoes, the hooks or the knocks.

### What was tried

- **The rules,** against a separate model in exact fractions: the hook, its knock and the bell's direct echo at
  all 99 positions in all 365 lakes, and the paths and ranges of 109,459 echoes. All agreed.
- **The built page in Chromium,** on a save in each of the 365 lakes. Its echo counts, last trace, advice and
  circles matched the native code's.
- **Playing** with the mouse, keys and emulated touch: the ticket's cases, double clicks, a drag off the chart,
  keys under the help, a win on the last hook, a full log of 16 pings, and widths from 280 to 1920 pixels.
- **Saving:** two tabs, reloads, Back, going on from lake 365, a save that's cut short or has impossible moves,
  and storage that's full or forbidden.

### Bugs

**1. On a phone held sideways, the chart fills the screen and the controls are all but out of reach.**
- Input: open the page on a touch screen of 844 by 390 pixels, and swipe up to get to Ping. This was Chromium's
  emulation, and not a real phone.
- Right: Ping and Lower hook are on the screen, or an ordinary swipe brings them there. A phone has no keys, so
  there's no playing without them.
- Seen: the chart is 429 pixels tall, and Ping starts 499 pixels down. A swipe on the chart moves the boat and
  the sight, and doesn't scroll. One on the header scrolled 29 pixels, which left nearly nothing but chart. Only
  a swipe in the 10-pixel margin at the side reached the controls. Held upright, the page is fine.

**2. A hook can go on down into the next lake, and toll that lake's bell.** It takes two tabs, and three moves
within 2 seconds.
- Input: open lake 40 in two tabs. In the first, lower the hook at 47 m. While it's going down, lower the
  second tab's at 62 m, which raises the bell. The first tab now offers Next lake, so press that.
- Right: lake 41 opens at "Send a ping", with no hook in the water. That hook was meant for lake 40, and it is
  dropped if the second tab is the one that goes on.
- Seen: lake 41 opens at "The line pays out", with a hook sinking at 47 m and Ping disabled. That's over lake
  41's bell, so the victory toll plays as it lands, though no bell is raised and all three hooks are left. The
  save is right.

### For the owner to decide

README.md names each of these, and each was seen.

- **A blocked knock reads just like a far miss.** In lake 81 a hook at 54 m stops 3.5 m from the bell, and gets
  no word of an echo, so a player may search elsewhere. Of the 716 near misses that are silenced, 707 are on a
  roof or a bridge. This follows SPEC.md over the ticket, and is the open question in README.md.
- **Progress can be lost without a word.** With storage full, a ping, a mark and a hook all seemed to be kept,
  and were gone after a reload. A save of lake 40 with 39 bells, cut short, opened as lake 1 with none.
- **A raised bell can be lost if two tabs spend the last hook at the same instant.** In lake 40, after misses at
  5 and 6 m, one tab hooked at 62 m and the other at 59 m. The first said "The bell is raised", and after a
  reload, "The lake keeps its bell". That took a script to time.
- **A second tab shows the valley 2 seconds early,** while the first can still mark. A mark made then counted
  as right. That only lets players cheat themselves.
