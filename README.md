# Telescope Time Proposal

A web page for writing an observing proposal to the Korhaan Array, a made-up radio telescope in the
Karoo. You list sky positions, the faintest signal that you need, and any need for darkness. The page
works out the exposure, picks a calibrator, books real dates between rising and setting, and writes
the technical case. It has no server, and keeps your proposal in the browser.

It's written in Stet, whose pages are experimental. It has been tried only in Chromium.

    stet run --watch    # serves it at http://127.0.0.1:8080, and needs Node 22.15 or later
    stet test           # runs the tests, some of them in Chromium
    stet test --scripts # also times typing in a group of 1,000, with test/typing.mjs
    stet prove          # proves the claims
    stet release        # writes the site to site/dist

## Using it

- **Targets.** Add one by name or position, or paste a list. Each shows its hours, its place on the
  sky, and its sessions through the day and the year. One that can't be observed is flagged with the
  reason, and with buttons for changes that would clear the flag. Drag to change priorities.
- **Groups.** Give nearby targets the same Group, in their forms or as you paste them, and they share
  sessions.
- **Calibrator.** Name one in a target's form, or leave the field blank for the page to choose.
- **Schedule** lists every session, and downloads them as CSV. Its search doesn't find dates.
- **Technical case** takes the title, the aim and the year. It gives the case, with its hours by
  season, to print, copy or download.
- **Telescope** has the instrument's figures, so that you can check the sums, and lists the calibrators.

Undo takes back the last 200 changes, until the page is reloaded or another tab makes a change. Each
change is saved at once, and outlasts a crash of the browser. A position, a signal, a significance, a
group or a calibrator counts once you press Enter or leave its field. What's typed in a dialog stays
until Add, Cancel or a reload. If what's saved can't be read, the page says so, and offers it as a
download. Save a copy and Open use a JSON file. Open ignores a key that it doesn't know, without a
warning, so a target whose `flux` is misspelled gets the usual 25 µJy.

A double click or tap on a dialog's button does just what one click does, and never reaches what lay
behind the dialog. Presses count as one if the browser says so, or if they come within half a second
and 16 pixels of each other.

A name changes no session, so typing one is quick even in a group of 1,000. Any change that does affect
the plan takes some seconds in a group of that size, and so does selecting one of its last members if
it's flagged.

## Groups

- Targets whose group names match, ignoring case and outer spaces, are observed together. They have one
  receiver, darkness, season and Calibrator field, blank or not. A target that joins takes the group's,
  and a change to one member's is a change to all. Open refuses a file whose members disagree.
- A group is booked at its first member's place in the list. Members are admitted in list order, each
  in full or not at all. One that would fit alone in the group's place is flagged if no calibrator
  serves it along with those already admitted, or if there's too little time for them all.
- The calibrator is in reach of every booked member, and over 0.3° from each. Of those that let the
  group fit, the page chooses the one whose farthest member is nearest. It and all the booked members
  keep the limits on elevation and the Sun throughout every session.
- A group gets one session if that's enough. Otherwise it takes the longest windows first, and a
  member's exposure may be divided between sessions.
- After its opening turn and visit, a session is made of rounds: a turn, one or more scans with a turn
  between each two, a turn back, and a visit. A round's scans and the turns between them last no longer
  than the receiver's longest scan. Members go in list order, and a scan joins the current round if it
  fits whole.
- Every button on a member's flag clears it. One of them takes it out of the group, where that works.
  A button can put out the group's later members, and doesn't say so.

## Naming a calibrator

- A target that names a calibrator is observed with that one or not at all, whether or not it's on the
  page's list. Naming it doesn't add it to the list. Naming the one that the page chose never changes
  the sessions.
- The name gives the position: J, hours and minutes, a sign, then degrees and minutes, two digits each,
  as in J0334-4008. Outer spaces, a small j and a typeset minus are accepted, and the plain form is
  shown. Anything else, or an impossible position, is refused by the form and by Open.
- If it's beyond the receiver's reach, or within 0.3° of the target, the target is flagged, with the
  calibrator's name and distance. "Let the page choose" blanks the field, and is offered where that
  clears the flag.
- The sky map marks it, and the technical case says that the investigator chose it.

## The rules

**No session includes a time when any of its targets, or its calibrator, is below the elevation limit.**
It's proved that the page's own formula puts them all at 15° or more at every whole minute of a session,
including its first and last. That covers a group's booked members that the session doesn't scan. The
formula itself is only tested: it agrees to 0.02° with a second model, which follows Meeus's
*Astronomical Algorithms* and gives the answers to three of its examples. Sessions keep 0.1° in hand for
that error and for the moments between minutes, and that's tested with the second model. A calibrator is
proved to clear the limit by a further 0.3°, and it's tested that any real source of its name lies that
near to the position that the page uses.

**The requested minutes equal exposure plus calibration plus turning, exactly.** This is proved for each
session and for every total, where what's requested is the time on the clock from start to end. It's
proved that a group's sessions are in the total, and that no minute is there twice. It's also proved
that the four seasons add up to the whole request, and that each line of the case's Hours by season
totals, in every column, just the sessions that start in that season's months. Turning a minute into a
date, and minutes into text such as "2 h 5 min", is only tested.

**Asking for a fainter signal never shortens the exposure.** This is proved for the exposure that a
target needs, and for the exposure that its sessions hold. A target that's too faint to fit is
flagged and gets no time, so the proposal's total can fall. The total then says that it leaves one out.

**A target that names a calibrator is never booked with another.** This is proved for every target that
gets time, in a group or by itself. The other rules here hold for a named calibrator as for a listed one.
Reading a position from its name is only tested.

**Naming the calibrator that the page chose never changes the sessions.** This is only tested. Each listed
calibrator's name gives the very same calibrator, and plans near the pole are compared, with and without
groups.

**A target with no group that's booked when it asks for darkness is also booked when it doesn't.** This is
only tested, by comparing its room for each kind of darkness near the pole, with scraps of time left free.

**Old proposals keep their sessions and hours,** unless a target near the pole now gets more time, or one
of the page's calibrators is exactly at a limit. That target's may then change, and so may those of the
targets that are booked after it. This is only tested. The example, 40 varied proposals and 60 targets
that never set are compared with what earlier versions gave.

These are proved too:

- The exposure is the fewest whole minutes that meet the radiometer equation, and a booked target's
  scans add up to exactly that much, in a group or by itself.
- Every target is either flagged, or booked as it was asked for. If it names no calibrator, it has one
  from the page's list. A group is booked once, at its first member's place, and with no one but its
  members.
- Every scan lies between two visits to the calibrator, and no round's scans and the turns between them
  last longer than the receiver's longest scan. A target that's by itself has a round for each scan.
  A session has no more scans of a target than its minutes there need. Its visits and turns are as long
  as the instrument's figures say, for the distances that they cover.
- A session lasts 8 hours at most, and lies wholly in the proposal's year, and in the target's season
  if it has one.
- No two sessions overlap.
- The calibrator is within the receiver's reach of each target, and is over 0.3° away, so it isn't that
  target itself.
- At every whole minute of a session, its targets and calibrator are 10° or more from the Sun, and the
  Sun is low enough if they need darkness.

These proofs go by the page's own formulas for distances and for the Sun, which are only tested, against
the second model. Distances are rounded to a millionth of a degree, so a calibrator that's exactly 0.3°,
8° or the reach away counts as just that far. That's tested for every one on the list.

The rules about elevation, the Sun, darkness, overlap and the calibrator's distance hold because they're
checked on every booking, and a window or a calibrator that fails is cut down or passed over. That a
session fits its window is checked as it's placed, and that a group's members agree is checked on every
change and every file.

**A target that fits isn't flagged.** Only part of this is proved. The page makes a quick estimate of
each day's window, and goes by that in flagging a target and in offering changes. The proofs say that the
flags agree with the estimate. They don't say that the estimate is right, and one that found no time at
all would pass them.

- **Proved, for a target with no group:** it's flagged only if the estimate gives it too little room with
  each calibrator that it may use, in the time that's left by the targets ahead. This assumes that the
  estimated windows pass the booking's checks in full. The room that a flag states is the estimate's,
  and the estimate has room for each change that's offered.
- **Proved, for a group's member:** it's only told that it would fit alone if the estimate has room for
  it alone. It's only told that no calibrator serves it with the others if none serves it along with
  all the booked members.
- **Only tested:** that the estimated windows pass the booking's checks, that a member that fits is
  admitted, that there really is too little time when its flag says so, and that a flag's buttons clear
  it. The room is compared with a slow model that looks at every minute, for deep targets, chosen
  seasons, named calibrators, crowded years and the pole. For a target that never sets, a daily free time
  is tried at every hour of the day, and has to count whole.

The proofs cover calls that return, and don't rule out a panic. These are only tested: that the
reason for a flag is true of the real sky, which of the calibrators is chosen, which windows a group
takes, the order of its scans, that a scan joins a round whenever it fits, which names count as one
group, the schedule's rows, the rest of the technical case, the reading of positions, lists and files, that
a click that's meant for a dialog never changes what lies behind it, and all that the page shows, draws and
saves.

## Choices that the brief left open

- An observing year runs from 1 March, so that it holds four whole southern seasons. A session counts
  toward the season in which it starts. Times are South African Standard Time.
- A session has one calibrator, which serves for flux as well as phase. The page chooses the nearest in
  reach that lets the target fit. One that's within 0.3° is passed over, since it may be the target itself.
- A named calibrator that's in reach, but isn't up with its target for long enough on any day, gets the
  flag "Calibrator too low". A target that's itself too low, or up too briefly, is told that first,
  whatever it names. "Let the page choose" is offered on any flag that it clears.
- A distance that's just beyond the reach is rounded up in its flag, so 15.04° shows as 15.1°.
- Targets are booked in the order of the list, and none makes way for a fussier one below it. That's
  greedy, so another order may fit a target that this one crowds out.
- A target is booked in full or not at all, so one that's too faint doesn't keep the time that does fit.
  Sagittarius A* in winter has 510 h of exposure at 2 µJy, and none at 1.9 µJy.
- A target or a group gets about one session a day at most, even where a second would let it fit. It
  gets that day's longest free time, on either side of its calibrator's dip if there is one.
- Where neither a target nor its calibrator sets, a day ends at noon if it needs darkness. For "Day or
  night" it ends when the target is lowest, or at noon in the rare case that darkness would otherwise
  give more room. An unbroken free time counts whole, up to 8 hours, even if it runs past the day's end,
  and is only divided between the two days if that gives more time. Of its equally long windows, those
  that take in its lowest are used last.
- Dates that have passed aren't refused. Any year from 2020 can be chosen, and the example is for 2027.
- A group of several fills each window before it starts on the next, so its last session may be short.
  One that has a single booked member is spread evenly, as any target is. A session is put where the
  first booked member is highest, and the schedule and the case spell the group's name as that one does.
- "Would fit alone" means in its group's place. A member that wouldn't gets the reason that any target
  would get there. A button that changes the whole group's receiver, calibrator, darkness or season
  isn't offered if it would put out a member that's ahead in the list.
- A member that leaves its group keeps the group's receiver, calibrator, darkness and season. To rename
  a group, change the name on each member.
- "Sun down" means 1° below the horizon, and "Full darkness" 18°. The Moon and refraction are ignored.
- A window of under 30 minutes isn't used, even for a session that would be shorter.
- Positions are J2000. A right ascension that's a lone number is in degrees. A pasted line that starts
  with # is left out.
- A pasted list has no decimal commas. A line with no tabs is a mistake if one of its commas has a space
  after it and another stands between two digits, as in `A, 150, -20,5`. The page can't always tell, so
  `A,150,-20,5` still means declination -20 and a signal of 5 µJy. With tabs between the cells, a decimal
  comma is refused, and a name may have commas.
- The calibrators are named after real sources, but their positions come from those names, and are
  only good to about a quarter of a degree. Don't point a real telescope with them.

## The code

site/src/rules has the rules, as plain functions. Start with booking.stet and plan.stet. admission.stet
decides who in a group is booked, and division.stet divides their exposure among sessions. promises.stet
restates what the committee is told, in plain figures, for the prover alone. almanac.tests and
survey.tests are the second models of the sky and of a target's room. site/src/charts has the drawings'
geometry, site/src/draft.stet the state, and site/src/views the views. The page makes its plan without
the targets' names, so that typing one doesn't make it again. To show a name, look it up by names.stet.

The page uses Stet's look, data tables, sortable list, zoomable frame, undo, file button, icons, tabs,
dialogs, toasts, tooltips, shortcuts and combobox. It leaves out extra/panes, since the page scrolls as
a whole and its columns stack on a phone. It leaves out the table's editable grid too, since a target is
edited beside its charts, and menus, since the toolbar's five buttons fit. Stet has no part for
charts, so those are plain SVG.
