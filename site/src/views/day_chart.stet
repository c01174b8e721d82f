// One session, drawn against its target's rising and setting, and then step by step.
import icons { Icon }
import ../charts/day { Day, left, y }
import ../charts/points { points_text }
import ../draft
import ../rules/booking { Booking }
import ../rules/budget { Budget }
import ../rules/calendar { Span, Year, clock_text, date_text }
import ../rules/calibrators { Calibrator }
import ../rules/instrument { elevation_limit }
import ../rules/session { Session, Step }
import ../rules/sky { Direction }
import ../rules/target { Darkness, Target }
import ../rules/wording
import ./screen

// A member is shown all its group's sessions, starting with the first that scans it.
pub view SessionBrowser(booking: Booking, target: Target) {
  var wanted = booking.sessions.find_where(session => booking.observes(session, target)) else 0
  live place = min(@wanted, booking.sessions.size - 1)
  live session = booking.sessions[@place]
  live source = sky.in_year(target.position, booking.year)
  live shown = Day.showing(@source, @session.span, screen.chart_width)

  <header>
    <hgroup>
      <h2>"Session {@place + 1} of {booking.sessions.size}"</h2>
      <p class="when">"{date_text(@session.span.from)}, {@session.span.clock_text()} SAST"</p>
    </hgroup>
    <button
      class="icon"
      aria-label="Earlier session"
      disabled={@place == 0}
      on.click={@wanted = @place - 1}
    >
      <Icon name={icons.chevron_left}/>
    </button>
    <button
      class="icon"
      aria-label="Later session"
      disabled={@place == booking.sessions.size - 1}
      on.click={@wanted = @place + 1}
    >
      <Icon name={icons.chevron_right}/>
    </button>
  </header>
  <DayFigure
    shown={@shown}
    target={target}
    calibrator={booking.calibrator}
    year={booking.year}
    session={@session.span}
    is_observed={booking.observes(@session, target)}
  />
  <Steps session={@session} booking={booking}/>
}

// A target that has no sessions is shown on a day in the middle of its season.
pub view SampleDay(target: Target, year: Year) {
  live source = sky.in_year(target.position, year)
  live shown = Day {
    middle: @source.transit(target.period(year).middle()),
    width: screen.chart_width,
  }

  <header>
    <hgroup>
      <h2>"Its path across the sky"</h2>
      <p class="when">"Around {date_text(@shown.middle)}, in SAST"</p>
    </hgroup>
  </header>
  <DayFigure
    shown={@shown}
    target={target}
    calibrator={if target.calibrator is :named(it) { some(it) } else { none }}
    year={year}
  />
}

// The paths of a target and its calibrator, with their key. If there's a session, `is_observed`
// says whether that scans the target.
view DayFigure(
  shown: Day,
  target: Target,
  calibrator: Calibrator?,
  year: Year,
  session: Span? = none,
  is_observed: Bool = false,
) {
  live source = sky.in_year(target.position, year)

  <figure class="chart">
    <DayChart shown={shown}>
      if session is some(span) {
        <rect
          class="session"
          x={shown.x(span.from)}
          y={y(90.0)}
          width={shown.x(span.to) - shown.x(span.from)}
          height={y(0.0) - y(90.0)}
        />
      }
      if calibrator is some(it) {
        <g class="path is-calibration">
          <Path shown={shown} source={sky.in_year(it.position, year)} during={shown.span()}/>
        </g>
      }
      <g class="path is-exposure"><Path shown={shown} source={@source} during={shown.span()}/></g>
      if session is some(span) and is_observed {
        <g class="path is-exposure observed">
          <Path shown={shown} source={@source} during={span}/>
        </g>
      }
    </DayChart>
    <figcaption>
      <span>
        <i class="swatch is-exposure"></i>{draft.names.title(target)}
        if session is not none and not is_observed { ", which has no scan in this session" }
      </span>
      if calibrator is some(it) {
        <span><i class="swatch is-calibration"></i>{it.name}</span>
      }
      <SkyKey/>
    </figcaption>
  </figure>
}

pub view SkyKey() {
  <span><i class="swatch is-day"></i>"Day"</span>
  <span><i class="swatch is-sun_down"></i>"Twilight"</span>
  <span><i class="swatch is-full"></i>"Full darkness"</span>
}

view DayChart(shown: Day, children: view()) {
  <svg
    class="day"
    viewBox="0 10 {shown.width} {day.height - 10.0}"
    role="img"
    aria-label="Elevation through the day"
  >
    <Shade class="is-day" shown={shown} span={shown.span()}/>
    for darkness in Darkness.all {
      sun_below = darkness.sun_below else continue
      for night in shown.nights(sun_below) key night.from {
        <Shade class="is-{darkness.name}" shown={shown} span={night}/>
      }
    }
    <rect
      class="too-low"
      x={left}
      y={y(elevation_limit)}
      width={shown.right() - left}
      height={y(0.0) - y(elevation_limit)}
    />
    for degrees in 0..=90 by 30 {
      <line x1={left} x2={shown.right()} y1={y(F64(degrees))} y2={y(F64(degrees))}/>
      <text class="degrees" x={left - 6.0} y={y(F64(degrees)) + 4.0}>"{degrees}°"</text>
    }
    <line
      class="limit"
      x1={left}
      x2={shown.right()}
      y1={y(elevation_limit)}
      y2={y(elevation_limit)}
    />
    <text class="degrees limit" x={left - 6.0} y={y(elevation_limit) + 4.0}>
      {wording.limit_text}
    </text>
    for tick in shown.ticks() {
      <text class="hour" x={min(shown.x(tick), shown.right() - 10.0)} y={y(0.0) + 17.0}>
        {clock_text(tick)}
      </text>
    }
    children()
  </svg>
}

view Shade(shown: Day, span: Span, ...rect) {
  <rect
    style.fill="var(--activity)"
    x={shown.x(span.from)}
    y={y(90.0)}
    width={shown.x(span.to) - shown.x(span.from)}
    height={y(0.0) - y(90.0)}
    ...
  />
}

view Path(shown: Day, source: Direction, during: Span) {
  for i, line in shown.path(source, during) key i { <polyline points={points_text(line)}/> }
}

view Steps(session: Session, booking: Booking) {
  <div class="steps" role="img" aria-label="The steps of the session">
    for i, step in session.steps key i {
      <i
        class="is-{step.activity.name}"
        style.flex-grow={step.minutes}
        data-tip={step_text(step, booking)}
      ></i>
    }
  </div>
  <p class="ends">
    <span>{clock_text(session.span.from)}</span>
    <span class="parts">{wording.parts_text(Budget.of([session]), scans: session.scans())}</span>
    <span>{clock_text(session.span.to)}</span>
  </p>
  <details>
    <summary>"Step by step"</summary>
    <ol class="step-list">
      for i, step in session.steps key i {
        start = session.span.from + session.steps[..i].sum(earlier => earlier.minutes)
        <li>"{clock_text(start)} {step_text(step, booking)}"</li>
      }
    </ol>
  </details>
}

fn step_text(step: Step, booking: Booking) -> Text {
  if booking.is_group() and step.member is some(member) {
    return "{step.activity.label} of {draft.names.title(booking.members[member])}, {step.minutes} min"
  }

  "{step.activity.label}, {step.minutes} min"
}
