# Telescope Time Proposal

A web page for writing an observing proposal to the Korhaan Array, a made-up radio telescope in the
Karoo. You list sky positions, the faintest signal that you need, and any need for darkness. The page
works out the exposure, picks a calibrator, books real dates between rising and setting, and writes
the technical case. It has no server, and keeps your proposal in the browser.

It's written in Stet, whose pages are experimental. It has been tried only in Chromium.

    stet run --watch    # serves it at http://127.0.0.1:8080, and needs Node 22.15 or later
    stet test           # runs the tests, some of them in Chromium
    stet prove          # proves the claims
    stet release        # writes the site to site/dist

## Using it

- **Targets.** Add one by name or position, or paste a list. Each shows its hours, its place on the
  sky, and its sessions through the day and the year. One that can't be observed is flagged with the
  reason, and with buttons for changes that would clear the flag. Drag to change priorities.
- **Schedule** lists every session, and downloads them as CSV.
- **Technical case** takes the title, the aim and the year. It gives the case, with its hours by
  season, to print, copy or download.
- **Telescope** has the instrument's figures, so that you can check the sums.

Undo takes back any change until the page is reloaded. Save a copy and Open use a JSON file.

## The rules

**No session includes a time when its target or calibrator is below the elevation limit.** It's
proved that the page's own formula puts both at 15° or more at every whole minute of a session,
including its first and last. The planner gets there by looking at each minute of a window before it
uses it. The formula itself is only tested: it agrees to 0.02° with a second model, which follows
Meeus's *Astronomical Algorithms* and gives the answers to three of its examples. Sessions keep 0.1°
in hand for that error and for the moments between minutes, and that's tested with the second model.

**The requested minutes equal exposure plus calibration plus turning, exactly.** This is proved for
each session and for every total, where what's requested is the time on the clock from start to end.
It's also proved that the four seasons add up to the whole request. Which season a session falls in
is only tested.

**Asking for a fainter signal never shortens the exposure.** This is proved for the exposure that a
target needs, and for the exposure that its sessions hold. A target that's too faint to fit is
flagged and gets no time, so the proposal's total can fall. The total then says that it leaves one out.

These are proved too:

- The exposure is the fewest whole minutes that meet the radiometer equation, and a booked target's
  sessions hold exactly that much.
- Every target is either flagged, or booked as it was asked for.
- No two sessions overlap.
- By the page's own formulas, the calibrator is within the receiver's reach, and the Sun is low enough
  at every whole minute of a session that needs darkness.

The rules about elevation, darkness, overlap and reach hold because they're checked on every booking,
and a window or a calibrator that fails is passed over. So a planner that flagged everything would
meet them too, and it's only tested that a reachable target does get booked. The proofs cover calls
that return, and don't rule out a panic.

These are only tested: the reasons for flags and the changes offered for them, that a session stays
in its season, lasts 8 hours at most and keeps 10° from the Sun, that each scan has a calibrator visit
on both sides, the reading of positions and files, and all that the page shows, draws and saves.

## Choices that the brief left open

- An observing year runs from 1 March, so that it holds four whole southern seasons. A session counts
  toward the season in which it starts. Times are South African Standard Time.
- A session has one calibrator, which is the nearest in reach that lets the target fit. It serves for
  flux as well as phase.
- Targets are booked in the order of the list, each in full or not at all, and with about one session
  a day at most. That's greedy, so another order may fit a target that this one crowds out.
- "Sun down" means 1° below the horizon, and "Full darkness" 18°. The Moon and refraction are ignored.
- Positions are J2000. A right ascension that's a lone number is in degrees.
- The calibrators are named after real sources, but their positions come from those names, and are
  only good to about a quarter of a degree. Don't point a real telescope with them.

## The code

site/src/rules has the rules, as plain functions. Start with booking.stet and plan.stet. site/src/charts
has the drawings' geometry, site/src/draft.stet the state, and site/src/views the views.

The page uses Stet's look, data tables, sortable list, zoomable frame, undo, file button, icons, tabs,
dialogs, toasts, tooltips, shortcuts and combobox. It leaves out extra/panes, since the page scrolls as
a whole and its columns stack on a phone. It leaves out the table's editable grid too, since a target is
edited beside its charts, and menus, since the toolbar's five buttons fit. Stet has no part for
charts, so those are plain SVG.
