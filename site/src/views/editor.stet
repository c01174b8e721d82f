// The selected target: what's asked for, and what that comes to.
import icons { Icon }
import widgets/toasts
import ../draft
import ../rules/booking { Booking }
import ../rules/budget { Budget }
import ../rules/calendar { length_text }
import ../rules/plan { Entry }
import ../rules/problem { Problem }
import ../rules/remedies
import ../rules/target { Target }
import ../rules/wording
import ./day_chart { SampleDay, SessionBrowser }
import ./sky_map { SkyMap }
import ./target_form { TargetForm }
import ./totals { Sum }
import ./year_chart { TargetYear }

pub view Editor(entry: Entry) {
  live booking = draft.planned.booking_of(entry)

  <article id="editor" class="editor">
    <section class="panel request" tabindex="-1">
      <header>
        <h2>{draft.names.title(entry.target)}</h2>
        // With a key, the next target's button is a new one, which a double click doesn't reach.
        <button
          key={entry.target.id}
          class="ghost icon"
          aria-label="Remove this target"
          data-tip="Remove this target"
          on.click={remove(entry.target)}
        >
          <Icon name={icons.trash_2}/>
        </button>
      </header>
      <TargetForm key={entry.target.id} target={entry.target}/>
    </section>
    <section class="panel verdict" aria-label="Verdict" tabindex="-1">
      if entry.outcome is :flagged(problem) {
        <Flagged problem={problem} entry={entry}/>
      } else if @booking is some(booking) {
        <Booked booking={booking} target={entry.target}/>
      }
      <SkyMap selected={entry}/>
    </section>
    <section class="panel across">
      if @booking is some(booking) {
        <SessionBrowser key={entry.target.id} booking={booking} target={entry.target}/>
      } else {
        <SampleDay target={entry.target} year={draft.planned.year}/>
      }
    </section>
    <section class="panel across stack">
      <h2>"Through the year"</h2>
      <TargetYear target={entry.target}/>
    </section>
  </article>
}

fn remove(target: Target) {
  toasts.show("{draft.names.title(target)} was removed. Undo brings it back.")
  draft.change(it => it.remove(target.id))
}

view Booked(booking: Booking, target: Target) {
  <h3 class="success" role="status">
    <Icon name={icons.circle_check}/>
    "Fits in {booking.sessions.size.with_noun("session", "sessions")}"
  </h3>
  <Sum budget={Budget.of(booking.sessions)}/>
  if booking.is_group() {
    <p class="share">
      "These figures are for the group {booking.title(draft.names)}, with {booking.members.size.with_noun("member", "members")} booked. This one gets {length_text(target.exposure())} of the exposure."
    </p>
  }
  <p>"{wording.visibility(target, booking.year)} {wording.calibration(booking, target)}"</p>
}

view Flagged(problem: Problem, entry: Entry) {
  live offered = remedies.for_flag(entry, draft.planned)

  <h3 class="danger" role="status"><Icon name={icons.flag}/>{problem.label()}</h3>
  <p>
    "{wording.explain(problem, entry, draft.planned, draft.names)} No time is requested for it."
  </p>
  <div class="row remedies">
    for remedy in @offered {
      <button
        class="small"
        on.click={draft.change_target(entry.target.id, it => it = copy remedy.target)}
      >
        {remedy.label}
      </button>
    }
  </div>
}
