// Every session of the year, against the lengthening and shortening nights.
import ../charts/nights { Nights, left, y }
import ../charts/points { points_text }
import ../draft
import ../rules/booking { Booking }
import ../rules/calendar { Season, clock_text, date_text, month_start, month_text }
import ../rules/sky
import ../rules/target { Darkness, Target }
import ./day_chart { SkyKey }
import ./screen

live year = draft.planned.year
live booked = draft.planned.bookings()
live chart = Nights { year: @year, width: screen.chart_width }

// One target stands out, along with the hours when it's up.
pub view TargetYear(target: Target) {
  live time_up = @chart.time_up(sky.in_year(target.position, @year), target.period(@year))

  <figure class="chart">
    <YearChart>
      <path class="time-up" d={@time_up}/>
      for booking in @booked key booking.first().id {
        is_its_own = booking.members.any(member => member.id == target.id)
        <Sessions class={if is_its_own { "is-exposure" } else { "is-turning" }} booking={booking}/>
      }
    </YearChart>
    <figcaption>
      <span><i class="swatch is-exposure"></i>"Its sessions"</span>
      <span><i class="swatch is-up"></i>"Above the limit"</span>
      <span><i class="swatch is-turning"></i>"Other targets"</span>
      <SkyKey/>
    </figcaption>
  </figure>
}

pub view WholeYear() {
  <figure class="chart">
    <YearChart>
      for i, booking in @booked key booking.first().id {
        <Sessions class="shade-{i % 8}" booking={booking}/>
      }
    </YearChart>
    <figcaption>
      for i, booking in @booked key booking.first().id {
        <span><i class="swatch shade-{i % 8}"></i>{booking.title(draft.names)}</span>
      }
    </figcaption>
    <figcaption><SkyKey/></figcaption>
  </figure>
}

view YearChart(children: view()) {
  <svg
    class="year"
    viewBox="0 0 {@chart.width} {nights.height}"
    role="img"
    aria-label="The sessions through the year"
  >
    <rect
      class="sky is-day"
      x={left}
      y={y(0)}
      width={@chart.right() - left}
      height={y(1440) - y(0)}
    />
    for darkness in Darkness.all {
      sun_below = darkness.sun_below else continue
      <polygon class="sky is-{darkness.name}" points={points_text(@chart.darkness(sun_below))}/>
    }
    for hour in 0..=24 by 6 {
      <text class="hour" x={left - 6.0} y={y(hour * 60) + 4.0}>{clock_text(720 + hour * 60)}</text>
    }
    for month in 3..15 {
      start = month_start(@year, month)
      <line
        class.season={month % 3 == 0}
        x1={@chart.x(start)}
        x2={@chart.x(start)}
        y1={y(0)}
        y2={y(1440)}
      />
      <text x={@chart.x(start + 15 * 1440)} y={y(1440) + 17.0}>{month_text(start)}</text>
    }
    for season in Season.all {
      <text class="season" x={@chart.x(season.of_year(@year).middle())} y="15">{season.label}</text>
    }
    children()
  </svg>
}

view Sessions(booking: Booking, ...g) {
  <g style.fill="var(--activity)" ...>
    for session in booking.sessions key session.span.from {
      tip =
        "{booking.title(draft.names)}, {date_text(session.span.from)}, {session.span.clock_text()}"
      for i, block in @chart.blocks(session.span) key i {
        <rect
          x={block.x}
          y={block.y}
          width={(@chart.column_width() * 0.85).round_to(2)}
          height={block.height}
          data-tip={tip}
        />
      }
    }
  </g>
}
