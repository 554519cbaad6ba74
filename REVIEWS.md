# Reviews

## 2027-01-08, of 779d343

Two small bugs were found, both on the lid. None was found in the scales, the packer, the scores or
the saving.

### What was tried

All but the packer was tried on the built site, in Chromium.

- 400 random actions on each of eight parcels, two of each size, against a separate model: tilts,
  pencil, ring, plans, runs, crosses, "Rub them out", the choice of marks and reloads. The dials,
  par, scores, stops, marks, surprises and crossed-out walls always agreed.
- The first 1,500 parcels of each size, and every daily one from 2027 to 2029. All were packed, with
  a par from one below their size's to two above.
- Two tabs, a frozen tab, Back to a cached page, a full device, blocked storage, no network, damaged
  saves and discarding them, a try of 20,000 tilts, a log of 60 parcels, and odd links.
- Keys in dialogs, held keys, Back while a question shows, changing size with a ring and a plan in
  the far corner, a plan of 40 steps, a stroke that leaves the lid, and widths from 320 to 1280.

### Bugs

**1. A click on a line, made as the box settles, pencils a different wall.**

- Input: on Absurd No. 3 at 1280 × 900, press Up. 0.35 s later, while the box leans, press the mouse
  on the middle of the line K7–K8, where it's seen. After 0.15 s, move it one pixel and let go.
- Right answer: K7–K8 is penciled. That line was under the pointer, a pixel is no drag, and
  README.md says that the pencil picks the line that was meant while the box leans.
- What it did: it penciled and saved K7–L7, at right angles to that line, three times out of three.
  F7–F8 gave F7–G7 in the same way. With no tilt, or without the pixel's move, the wall is right.
  On Enormous No. 1, such a click on I5–I6 penciled nothing. Large and Huge were right.

**2. On an Absurd lid, one of a plan's badges can hide another.**

- Input: on Absurd No. 3 at 390 × 800, pencil K8–L8. Plan right, down, up, left, down, right, left,
  right. Then add left, right.
- Right answer: a "2" can be read at L8, since README.md says that the lid numbers each stop. Its
  limit on shared badges is only for steps that stop in one cell, going the same way.
- What it did: after eight steps, K8's badge "6,8" covers part of the "2", and the two read as
  "6,82". After ten, "6,8…" covers it all, and L8 has no number. The slip's list is right.

### For the owner to decide

These aren't counted as bugs. README.md names the first four.

- **A game that's waiting for room loses its record to any play in another tab.** With the device
  full, make par on Large No. 1. Make room, and tilt once in a second tab that shows that parcel. The
  first tab's stars, map and open box are gone, and it doesn't say why. Should the record be kept?
- **A game played over an unreadable save can be left with no way to save it.** Make par over a
  damaged save, and then discard that save in a second tab. The first tab loses its button, and
  still warns that its game won't be saved. Should it be offered a way to keep its record?
- **With "Nothing", no wall is crossed out.** The last ticket makes no such exception, but an earlier
  one says that the picture mustn't tell where the battery stopped. Is this what you want?
- **Two limits that you've accepted still lose data.** A win was lost to another tab's tilt a
  millisecond later, and a retried save replaced an unreadable one without asking.
- **If the browser never answers the read of the saves, the page says nothing.** After 15 s it showed
  a new game with no warning, and ignored every tilt. Should it give up and let you play unsaved?

One limit in README.md didn't show. A tab with the page from before "In all" (650b9dd) didn't drop the
total. Once the new page had saved, the old one said that it couldn't save, and the total stayed.
