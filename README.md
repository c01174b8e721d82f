# Telescope Time Proposal

This is a web page for writing an observing proposal to the Korhaan Array, a made-up radio telescope in
the Karoo. You list sky positions, the faintest signal that you need to detect, and any need for
darkness. The page works out the exposure, adds visits to a calibrator, which is a well-known reference
source, and books sessions on real dates between rising and setting. It flags the targets that can't be
observed, and writes a technical case that totals the hours by season.

The page keeps three rules above all. [What is proved](#what-is-proved-and-what-is-only-tested) says how
sure each one is.

1. No session includes a time when its target or its calibrator is below the elevation limit.
2. The requested minutes equal exposure plus calibration plus turning, exactly.
3. Asking for a fainter signal never shortens the exposure.

## Running it

The page has no server, and keeps your proposal in the browser. It's written in Stet, whose pages are
experimental, and it has been tried only in Chromium. You need Stet, and Node 22.15 or later.

    stet run --watch    # serves it at http://127.0.0.1:8080
    stet test           # runs the tests, some of them in Chromium
    stet test --scripts # also times typing in a group of 1,000, with test/typing.mjs
    stet prove          # proves the claims
    stet release        # writes the site to site/dist

## A first proposal

The page starts with an example, which has six targets and is for 2027. These steps replace it.

1. Press **New**.
2. On the **Technical case** tab, set the Observing year to "March 2027 to February 2028".
3. On the **Targets** tab, press **Paste a list**, enter this line, and press **Add 1 target**. It gives
   a name, a right ascension, a declination and the faintest signal in µJy.

       Pictor A, 05:19:49.7, -45:46:44, 30

The target starts with the L band and a significance of 5σ, by day or night and in any season. The L
band's noise is 70 µJy in one minute, so the exposure is (70 × 5 ÷ 30)² minutes, rounded up to 137. The
page divides that into 7 scans, chooses J0538-4405 as the calibrator, and books one session on 19 Dec
2027, from 22:33 to 01:31.

Now go back to **Technical case**, and press **Download**. The file has these two lines, among others.

    We request 2 h 58 min (178 minutes), in 1 session on 1 target. That is 2 h 17 min of exposure, 22 min of calibration and 19 min of turning.
    Summer, Dec–Feb: 2 h 58 min = 2 h 17 min exposure + 22 min calibration + 19 min turning

## Writing a proposal

- **Targets** is where you add a target by its name or its position, or paste a list. Each one shows its
  hours, its place on the sky, and its sessions through the day and the year. One that can't be observed
  is flagged with the reason, and every button on its flag clears it. The total then says that it leaves
  one out. Drag a target to change its priority.
- **Schedule** lists every session. Its search doesn't find dates. Download CSV gives all the sessions,
  whatever you've searched for, and puts an apostrophe before a name that looks like a formula.
- **Technical case** takes the title, the investigator, the aim and the year. It gives the case to print,
  copy or download.
- **Telescope** has the instrument's figures, so that you can check the sums, and lists the calibrators.

### Positions and pasted lists

Positions are J2000, and a right ascension that's a lone number is in degrees. A pasted line that starts
with # is left out.

A pasted list has no decimal commas. A line with no tabs is a mistake if one of its commas has a space
after it and another stands between two digits, as in `A, 150, -20,5`. The page can't always tell, so
`A,150,-20,5` means a declination of -20 and a signal of 5 µJy. With tabs between the cells, a decimal
comma is refused, and a name may have commas.

### Changing and saving

A position, a signal, a significance, a group or a calibrator counts once you press Enter or leave its
field. Undo takes back the last 200 changes, until the page is reloaded or another tab makes a change.

Each change is saved at once, and outlasts a crash of the browser. If what's saved can't be read, the
page says so, and offers it as a download. **Save a copy** and **Open** use a JSON file, and proposals
that earlier versions of the page saved still open. Open ignores a key that it doesn't know, without a
warning, so a target whose `flux` is misspelled gets the usual 25 µJy.

What's typed in a dialog stays until Add, Cancel or a reload. A double click or tap on a dialog's button
does just what one click does, and never reaches what lay behind the dialog. Presses count as one if the
browser says so, or if they come within half a second and 16 pixels of each other.

A target's name changes no session, so typing one is quick even in a group of 1,000. Any change that does
affect the plan takes some seconds in a group of that size, and so does selecting one of its last members
if it's flagged.

## How time is booked

- An observing year runs from 1 March, so that it holds four whole southern seasons. A session counts
  toward the season in which it starts, and times are South African Standard Time. Any year from 2020 to
  2050 can be chosen, and dates that have passed aren't refused.
- Targets are booked in the order of the list, and none makes way for a fussier one below it. So another
  order may fit a target that this one crowds out.
- A target is booked in full or not at all, so asking for too faint a signal can make the proposal's total
  fall. Sagittarius A* in winter has 510 h of exposure at 2 µJy, and none at 1.9 µJy.
- "Sun down" means that the Sun is 1° below the horizon, and "Full darkness" 18°. The Moon and refraction
  are ignored.
- A target or a group gets about one session a day at most, even where a second would let it fit. Its
  window is that day's longest free time, on either side of its calibrator's dip below the limit if there
  is one. A window of under 30 minutes isn't used, even for a session that would be shorter.
- Where neither a target nor its calibrator sets, a day ends at noon if it needs darkness. For "Day or
  night" it ends when the target is lowest, or at noon in the rare case that darkness would otherwise
  give more room. An unbroken free time counts whole, up to 8 hours, even if it runs past the day's end,
  and is only divided between the two days if that gives more time. Of such a target's equally long
  windows, those that take in its lowest are used last.

### Calibrators

- A session has one calibrator, which serves for flux as well as phase. It has to be within the
  receiver's reach of each target, and over 0.3° from each, since a nearer one may be the target itself.
- If a target's Calibrator field is blank, the page chooses from its list. Of those that let the target
  fit, it takes the nearest. For a group, that goes by the farthest member.
- You can name a calibrator in that field instead, whether or not it's on the list, and that doesn't add
  it to the list. The sky map marks it, and the technical case says that the investigator chose it. Every
  limit holds for it as for a listed one.
- The name gives the position. It has J, hours and minutes, a sign, then degrees and minutes, with two
  digits each, as in J0334-4008. Outer spaces, a small j and a typeset minus are accepted, and the plain
  form is shown. Anything else, or an impossible position, is refused by the form and by Open.
- If a named calibrator is too far or too near, the target is flagged with its name and distance. A
  distance that's just beyond the reach is rounded up there, so 15.04° shows as 15.1°. If it's in reach,
  but isn't up with its target for long enough on any day, the flag is "Calibrator too low". A target
  that's itself too low, or up too briefly, is told that first, whatever it names.
- "Let the page choose" blanks the field, and is offered on any flag that it clears.
- The listed calibrators are named after real sources, but their positions come from those names too, and
  are only good to about a quarter of a degree. Don't point a real telescope with them.

### Groups

Give nearby targets the same Group, in their forms or as you paste them, and they share sessions.

- Group names match if they differ only in case and outer spaces. The schedule and the case spell the name
  as the first booked member does. To rename a group, change the name on each member.
- The members have one receiver, darkness, season and Calibrator field, blank or not. A target that joins
  takes the group's, a change to one member's is a change to all, and a member that leaves keeps them.
  Open refuses a file whose members disagree.
- A group is booked at its first member's place in the list, and its members are admitted in list order.
  One that would fit alone in that place is flagged if no calibrator serves it along with those already
  admitted, or if there's too little time for them all. One that wouldn't fit alone gets the reason that
  any target would get there.
- A flagged member is offered a button that takes it out of the group, where that works. A button that
  changes the whole group's settings isn't offered if it would put out a member that's ahead in the list.
  A button can put out the group's later members, and doesn't say so.
- A group gets one session if that's enough. Otherwise it takes the longest windows first, and fills each
  before it starts on the next, so a member's exposure may be divided and the last session may be short.
  A group that has a single booked member is spread evenly, as any target is. A session is put where the
  first booked member is highest.
- After its opening turn and visit, a session is made of rounds. A round is a turn, one or more scans with
  a turn between each two, a turn back, and a visit. Members go in list order, and a scan joins the
  current round if it fits whole.

## What is proved, and what is only tested

A rule that's proved holds for every proposal, and one that's only tested has held for those that were
tried. The proofs cover calls that return, and don't rule out a panic.

### The three rules

**The elevation limit.** It's proved that the page's own formula puts a session's targets and its
calibrator at 15° or more at every whole minute, including the first and the last. That covers a group's
booked members that the session doesn't scan. The formula itself is only tested. It agrees to 0.02° with
a second model, which follows Meeus's *Astronomical Algorithms* and gives the answers to three of its
examples. Sessions keep 0.1° in hand for that error and for the moments between minutes, and that's
tested with the second model. A calibrator is proved to clear the limit by a further 0.3°, and it's
tested that any real source of its name lies that near to the position that the page uses.

**The sum of the minutes.** This is proved for each session and for every total, where what's requested
is the time on the clock from start to end. It's proved that a group's sessions are in the total, and
that no minute is there twice. It's also proved that the four seasons add up to the whole request, and
that each line of the case's Hours by season totals, in every column, just the sessions that start in
that season's months. Turning a minute into a date, and minutes into text such as "2 h 5 min", is only
tested.

**A fainter signal.** This is proved for the exposure that a target needs, and for the exposure that a
booked target's sessions hold.

### Other rules that are proved

- The exposure is the fewest whole minutes that meet the radiometer equation, and a booked target's
  scans add up to exactly that much, in a group or by itself.
- Every target is either flagged, or booked as it was asked for. A group is booked once, at its first
  member's place, and with no one but its members.
- A target that names a calibrator is never booked with another, and one that names none gets one from
  the page's list. Either way, it's at a distance that [Calibrators](#calibrators) allows.
- Every scan lies between two visits to the calibrator, and no round's scans and the turns between them
  last longer than the receiver's longest scan. A target that's by itself has a round for each scan.
  A session has no more scans of a target than its minutes there need. Its visits and turns are as long
  as the instrument's figures say, for the distances that they cover.
- A session lasts 8 hours at most, and lies wholly in the proposal's year, and in the target's season
  if it has one.
- No two sessions overlap.
- At every whole minute of a session, its calibrator and all the booked members are 10° or more from the
  Sun, and the Sun is low enough if they need darkness.

These proofs go by the page's own formulas for distances and for the Sun, which are only tested, against
the second model. Distances are rounded to a millionth of a degree, so a calibrator that's exactly 0.3°,
8° or the reach away counts as just that far. That's tested for every one on the list.

The rules about elevation, the Sun, darkness, overlap and the calibrator's distance hold because they're
checked on every booking, and a window or a calibrator that fails is cut down or passed over. That a
session fits its window is checked as it's placed, and that a group's members agree is checked on every
change and every file.

### A target that fits isn't flagged

Only part of this is proved. The page makes a quick estimate of each day's window, and goes by that in
flagging a target and in offering changes. The proofs say that the flags agree with the estimate. They
don't say that the estimate is right, and one that found no time at all would pass them.

- It's proved that a target with no group is flagged only if the estimate gives it too little room with
  each calibrator that it may use, in the time that's left by the targets ahead. This assumes that the
  estimated windows pass the booking's checks in full. The room that its flag states is the estimate's,
  and the estimate has room for each change that's offered.
- It's proved that a group's member is only told that it would fit alone if the estimate has room for it
  alone. It's only told that no calibrator serves it with the others if none serves it along with all the
  booked members.
- It's only tested that the estimated windows pass the booking's checks, that a member that fits is
  admitted, that there really is too little time when its flag says so, and that a flag's buttons clear
  it. The room is compared with a slow model that looks at every minute, for deep targets, chosen
  seasons, named calibrators, crowded years and the pole. For a target that never sets, a daily free time
  is tried at every hour of the day, and has to count whole.

### Rules that are only tested

- Naming the calibrator that the page chose never changes the sessions. Each listed calibrator's name
  gives the very same calibrator, and plans near the pole are compared, with and without groups.
- A target with no group that's booked when it asks for darkness is also booked when it doesn't. Its room
  for each kind of darkness is compared near the pole, with scraps of time left free.
- The page's choices are only tested. Those are which calibrator it picks, which windows it takes, the
  order of a group's scans, whether a scan joins a round, and which names count as one group.
- It's only tested that the reason for a flag is true of the real sky, and that positions, calibrators'
  names, pasted lists and files are read rightly.
- All that the page shows, draws and saves is only tested. That includes the schedule's rows, the rest of
  the technical case, and what a click on a dialog does.

## The code

site/src/rules has the rules, as plain functions. site/src/draft.stet has the state, site/src/views the
views, and site/src/charts the drawings' geometry. A proposal goes through the rules in this order.

1. proposal.stet holds what she wrote. It keeps each name beside its target, so the plan has no names, and
   a view looks one up by names.stet. saved_target.stet has the form that a target is saved in.
2. plan.stet goes down the list, and admission.stet decides which of a group's members are booked. A
   target with no group is a party of one from there on.
3. estimate.stet finds the openings, which are the windows that a session could go in. It settles where
   the days end, with pole.stet's help if nothing sets, and daily_search.stet looks through each day.
4. division.stet picks the openings and divides the exposure among them, booking.stet checks them minute
   by minute, and session.stet lays out the steps.
5. problem.stet and remedies.stet give a flag its reason and its buttons. timetable.stet and
   technical_case.stet write the schedule and the case.

promises.stet restates what the committee is told, in plain figures, for the prover alone. almanac.tests
and survey.tests are the second models of the sky and of a target's room, and `played_out` in
shared_sessions.tests is the second model of a session. Keep these and the spec functions apart from the
code that they check, however alike they look, or one slip would change both.

A file's tests are beside it, and calibrator_choice.tests and shared_sessions.tests have those that span
several files. plan.tests pins the sessions of 100 proposals, step for step. The rules' tests share
samples.tests and outcomes.tests, and the page's share views/helpers.tests.

The page uses Stet's look, data tables, sortable list, zoomable frame, undo, file button, icons, tabs,
dialogs, toasts, tooltips, shortcuts and combobox. It leaves out extra/panes, since the page scrolls as
a whole and its columns stack on a phone. It leaves out the table's editable grid too, since a target is
edited beside its charts, and menus, since the toolbar's five buttons fit. Stet has no part for
charts, so those are plain SVG.
