# Reviews

## 2027-01-08, of 779d343

Two small bugs were found, both on the lid. None was found in the scales, the packer, the scores or
the saving.

### What was tried

All but the packer was tried on the built site, in Chromium.

- 400 random actions on each of eight parcels, two of each size, against a separate model: tilts,
  pencil, ring, plans, runs, crosses, "Rub them out", the choice of marks and reloads. The dials,
  par, scores, stops, marks, surprises and crossed-out walls always agreed.
- The first 1,500 parcels of each size, and every daily one from 2027 to 2029. All were packed, with
  a par from one below their size's to two above.
- Two tabs, a frozen tab, Back to a cached page, a full device, blocked storage, no network, damaged
  saves and discarding them, a try of 20,000 tilts, a log of 60 parcels, and odd links.
- Keys in dialogs, held keys, Back while a question shows, changing size with a ring and a plan in
  the far corner, a plan of 40 steps, a stroke that leaves the lid, and widths from 320 to 1280.

### Bugs

**1. A click on a line, made as the box settles, pencils a different wall.**

- Input: on Absurd No. 3 at 1280 × 900, press Up. 0.35 s later, while the box leans, press the mouse
  on the middle of the line K7–K8, where it's seen. After 0.15 s, move it one pixel and let go.
- Right answer: K7–K8 is penciled. That line was under the pointer, a pixel is no drag, and
  README.md says that the pencil picks the line that was meant while the box leans.
- What it did: it penciled and saved K7–L7, at right angles to that line, three times out of three.
  F7–F8 gave F7–G7 in the same way. With no tilt, or without the pixel's move, the wall is right.
  On Enormous No. 1, such a click on I5–I6 penciled nothing. Large and Huge were right.

**2. On an Absurd lid, one of a plan's badges can hide another.**

- Input: on Absurd No. 3 at 390 × 800, pencil K8–L8. Plan right, down, up, left, down, right, left,
  right. Then add left, right.
- Right answer: a "2" can be read at L8, since README.md says that the lid numbers each stop. Its
  limit on shared badges is only for steps that stop in one cell, going the same way.
- What it did: after eight steps, K8's badge "6,8" covers part of the "2", and the two read as
  "6,82". After ten, "6,8…" covers it all, and L8 has no number. The slip's list is right.

### For the owner to decide

These aren't counted as bugs. README.md names the first four.

- **A game that's waiting for room loses its record to any play in another tab.** With the device
  full, make par on Large No. 1. Make room, and tilt once in a second tab that shows that parcel. The
  first tab's stars, map and open box are gone, and it doesn't say why. Should the record be kept?
- **A game played over an unreadable save can be left with no way to save it.** Make par over a
  damaged save, and then discard that save in a second tab. The first tab loses its button, and
  still warns that its game won't be saved. Should it be offered a way to keep its record?
- **With "Nothing", no wall is crossed out.** The last ticket makes no such exception, but an earlier
  one says that the picture mustn't tell where the battery stopped. Is this what you want?
- **Two limits that you've accepted still lose data.** A win was lost to another tab's tilt a
  millisecond later, and a retried save replaced an unreadable one without asking.
- **If the browser never answers the read of the saves, the page says nothing.** After 15 s it showed
  a new game with no warning, and ignored every tilt. Should it give up and let you play unsaved?

One limit in README.md didn't show. A tab with the page from before "In all" (650b9dd) didn't drop the
total. Once the new page had saved, the old one said that it couldn't save, and the total stayed.

## 2027-01-08, again, of 5cd9582

This review looked where the one above didn't. It found two more small bugs, both in what the lid
shows, and none that loses a game or gets a score wrong. The code hasn't changed since that review,
so its bugs and questions are still open.

### What was tried

All of it was on the built site, in Chromium. Phones, touch and locales were emulated.

- Open boxes: what lies over the partitions on 40 parcels, and over the route's numbers after a win
  on ten of each size. A plan's badge over a cross and over the rim, which both stayed readable.
- A finger's tap on each of Absurd's 172 lines, taps while zoomed in, a pinch, a swipe, and two mouse
  buttons at once. Every tap penciled its own line.
- Enter and Space held on a button, a double click on "Start over", Caps Lock, and the keys after the
  focused control has gone. At seven screen sizes, a second tap on "Cut it open" can't land on yes.
- A reload 0.05 s after making par, and a browser killed 0.3 s after. The record was kept each time.
- Damaged settings, no room for settings, the site's data cleared during play, and Forward and Back
  during a run.
- 2,000 saved parcels, which loaded in a quarter of a second, and the log sorted by each column.
- Today's parcel in five locales and time zones, including the Thai and Persian calendars. The
  challenge on the real clipboard, dark mode and forced colors.

### Bugs

**1. The words "HAND HOLE" hide a wall beside the hole.**

- Input: on Absurd No. 20 at 390 × 800, choose "Walls too". Tilt left, down, right, up, right, down,
  right, up, left, up. The battery stops at K2, just below the hole, and the page says "There must be
  a partition above it." For an open box, cut open Absurd No. 14 or No. 11 at that size.
- Right answer: K1–K2 is marked like the other walls that were hit, and the open boxes show F7–F8 and
  J7–J8. README.md says that the page marks the walls that were hit, and that "Cut it open" shows the
  partitions. Its limits don't mention these words.
- What it did: "HOLE" covers all of K1–K2 but a speck at each end, so the way up into the hole looks
  clear. On No. 14, the route's tenth leg stops at F7 against a partition that can't be made out. On
  No. 11, nothing is left of J7–J8 but one speck. At 1280 × 900, that one is mostly covered.
- How often: three of the first 20 Absurd parcels have a partition under one of the words. So do five
  of the first 20 Enormous ones. On No. 8, which was looked at, only its ends show.

**2. After making par, the battery's medal hides numbers on the route.**

- Input: on Absurd No. 3 at 390 × 800, tilt up, left, down, left, down, right, up, right, down, right,
  up, left, down. Wait for the packing peanuts to clear.
- Right answer: the box opens, and all 13 numbers can be read. The last ticket asked for readable
  numbers on this very route, and README.md's only limit is that your own marks lie over them.
- What it did: the round picture of the battery stays over 10 and 13 and nearly all of their arrows,
  until Start over. The slip's list of arrows is right.
- How often: it hides the last number on five of the first ten Absurd parcels, and half of it on four
  of the first ten Enormous ones. Large and Huge were clear.

### For the owner to decide

These aren't counted as bugs.

- **A swipe that starts on the lid draws walls, and doesn't scroll.** On a phone the lid fills the
  width, and most of the slip is below it. One swipe up Huge No. 2 penciled and saved five walls. Going
  over them again would also rub out any that were there before. Should a stroke have an undo?
- **A phone on its side can't show all four buttons.** At 844 × 390, Up and Down span 440 pixels, so
  you have to scroll between them. Should the box shrink to fit?
- **A long log's scrollbar covers the right side of the ring round Close.** This was seen with 15
  parcels at 390 × 800. A real phone's scrollbar may fade. Does the last ticket's mend have to cover it?
