# Reviews

Each review tells of the version that it names. The three bugs below have since been mended, and so have
the gaps about a decimal comma, a calibrator that's exactly at a limit, and one that's up with its target
twice a day. The other gaps are still there.

## 9 January 2027, at 85f9069

### What was tried

The built page was driven in Chromium.

- About 600 random proposals, with groups, named calibrators, seasons, darkness and sources from the
  pole to the northern limit. Their 34,000 sessions were downloaded as CSV, and checked against a
  separate model of the sky every 10 minutes and at both ends. None broke a rule on elevation, the
  Sun, darkness, reach, overlap, season, exposure or the sums. The lowest source was at 15.1°.
- 1,400 of those proposals' flag buttons. Each cleared its flag, and Undo gave back the old total.
- Odd positions, signals, calibrator names and files, names that look like formulas in the CSV, and
  leaving a field by clicking a row, the map, a tab, Undo or Save a copy.
- Two tabs, a killed browser, the print layout, and lists and groups of up to 1,100 targets.

No session was wrong, and no work was lost.

### Bugs

**1. A target near the pole that fits is flagged "Crowded out", and fits once it asks for darkness.**

In a new proposal for 2027, paste these with no group, and set each one's Season to Winter.

    A, 04:30, -50, 2
    B, 13:00, -45, 2
    Pole, 08:30, -85, 2.2

- *The right answer* is that Pole is booked. It and J1619-8418 never set, and A and B leave an unbroken
  7½ hours each day, from about 17:00 to 00:30 sidereal time. The page shows this itself. Change Pole's
  Darkness to "Full darkness", and it gets all its exposure in 79 sessions, on 79 different nights, with
  A's and B's hours unchanged. Each of those sessions would do for "Day or night" too. README.md says
  that a target that fits isn't flagged.
- *The page* requests no time for it, and says "It needs 421 h 50 min of exposure, and at one session a
  day, the targets ahead of it leave room for 349 h 6 min." It offers only the whole year or a brighter
  signal. Naming J1619-8418 makes no difference.

**2. Typing a member's name in a very large group holds up the page for over a minute.**

In a new proposal, paste 1,000 pointings into one group, in rows of 32 that are 0.3° apart each way:
`P1, 325.0, -15.0`, `P2, 325.3, -15.0` and so on. Choose Winter and Full darkness, which leaves 835
flagged. Select P1000, and type ` north` after its name.

- *The right answer* is that the six letters appear in a few seconds at most, since a name changes no
  session. The page accepts a list of this size without a warning.
- *The page* took 76 s. With the season and darkness left as they were pasted, it took 45 s. With 400
  pointings, in rows of 20 that are 0.5° apart, in Winter and Full darkness, it took 22 s.

### Known gaps, for the owner to decide

README.md names each of these, and each could hurt a user. All are in the L band, for 2027, unless
they say otherwise.

- **A decimal comma is misread without warning.** Pasting `A, 150, -20,5` gives declination -20° and
  5 µJy, and requests 109 h 54 min. `A, 150, -20.5` requests 4 h 29 min, half a degree away.
- **Decimal hours are read as degrees.** `A, 13.42, -43` is put at 00:53:40.8, not 13:25:12. The paste
  dialog doesn't say which unit it takes.
- **The page's own calibrators are misjudged exactly at a limit.** Naming the same one gives the right
  answer in each case.
  - `A, 19:39, -48:42` is flagged because J1939-6342 "is 15.1° away". It's exactly 15°, which is in reach.
  - `A, 13:23, -45:10` is booked with J1323-4452, which is exactly 0.3° away and should be passed over.
  - `A, 13:23, -36:52` is exactly 8° from J1323-4452, and requests 4 h 29 min in place of 4 h 9 min.
- **A flag doesn't say when another order would fit.** In Winter, `A, 200, -45, 2.2` crowds out
  `B, 202, 35, 4`. With B first, both are booked.
- **One session a day can flag a target that's always up.** `Pole, 08:30, -85, 1.8` in Winter is "Too
  faint", with room for 554 h 38 min, though it needs only 630 h 9 min of the season's 2,208 hours.
- **Past dates are booked without warning.** A proposal for 2026 got a session on 20 April 2026.

The time that's lost where a target and the page's calibrator are up together twice a day was looked
for too. The most that was found was an hour in 388, for `Polar, 07:20, -74.3` in the UHF band, in
Winter and Full darkness.

## 9 January 2027, second review, at 01f91ca

### What was tried

The built page was driven in Chromium, with mouse and key events, where the first review hadn't looked.

- About 540 random proposals for 2020 to 2050, none south of -74°. In each, the technical case's hours
  by season and by target agreed with the CSV, and one session's steps filled its time on the clock.
- About 500 tries at getting a flagged target booked by asking for more darkness or for one season, or
  by reversing its group. None was booked, so the first review's bug 1 wasn't seen away from the pole.
- Reordering by mouse and keyboard, Undo during a move, and a move with a field half typed. Double
  clicks, Escape in a field, input methods, and names that resemble a famous source's.
- A tab that comes back by Back or from being frozen, after another tab has made a change. Full storage,
  saved text that's cut short, and files that are cut short or edited by hand.
- The schedule's sorting, filters and search. The case's tables for 380 targets, widths from 320 pixels,
  and the print layout in dark mode.
- Full years of 40 deep targets, 300 single ones or a group of 100. A key took under a second.

No session or sum was wrong. The first review's two bugs are still open, since no code has changed.

### Bugs

**1. In a narrow window, a double click on a dialog's Add or Cancel changes a target's faintest signal.**

Make the page's area 1024 × 700 pixels. In a new proposal, choose "Paste a list", enter this line, and
double-click the middle of "Add 1 target".

    C, 10, -40, 10

- *The right answer* is what one click gives: C has the 10 µJy that she typed, and requests 25 h 33 min.
- *The page* gives C 100 µJy, and requests 30 min, with no message. The second click lands on the signal's
  slider, which was behind the dialog.

Cancel does it too. At 1024 × 850, in the example, choose "Add a target" and double-click Cancel.
Nothing should change, but Centaurus A goes from 10 to 40 µJy, and the request from 85 h 58 min to
62 h 11 min. The change is saved. Undo takes it back, if she notices before a reload.

It depends on the window. With the example open and not scrolled, the slider lay under the middle of one
of these buttons at widths of 800 to 1100, and heights of 680 to 720 or 830 to 870. It didn't at the
widths that were tried from 1133 to 1440. Scrolling moves those heights.

### Known gaps, for the owner to decide

These are in addition to the first review's. All are in the L band, for 2027.

- **"Full darkness" can be booked under a full Moon.** `A, 200, -10, 25` in Full darkness gets the night
  of 20 April, when the Moon is full and about 9° from the target. README.md says that the Moon is
  ignored, but neither the Telescope tab nor the technical case does.
- **A flag's button can put out the members below it, and doesn't say so.** Paste `A, 200, -42, 1`,
  `B, 201, -42, 3` and `C, 202, -42, 3` into one group, and choose Winter. B and C are booked. "Settle
  for 2 µJy" on A books A, and flags both of them. README.md only promises to spare the members ahead.
- **The schedule's search doesn't find dates.** In the example, `20 Apr` gives "No results", though the
  first row reads "20 Apr 2027". She could take that to mean that the night is free. The code leaves the
  column out on purpose, but neither the page nor README.md says so.
- **Open ignores a misspelled key.** In a saved copy of the example, change the first `"flux"` to
  `"Flux"`. It opens with no warning, and Centaurus A has 25 µJy in place of 10, and 4 h 9 min in place
  of 25 h 33 min. README.md doesn't mention this. It takes a file that's written or edited by hand.
