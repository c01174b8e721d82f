// The hours that are requested, which are shown above every tab.
import icons { Icon }
import ../draft
import ../rules/budget { Budget }
import ../rules/calendar { Season, length_text }
import ../rules/session { Activity }

pub view Totals() {
  live seasons = budget.by_season(draft.planned.sessions)
  live flagged = draft.planned.entries.count(entry => entry.is_flagged())
  live busiest = @seasons.map(season => season.requested).max() else 0

  <section class="totals" aria-label="Time requested">
    <div>
      <h1>{draft.current.heading()}</h1>
      <div class="request">
        <Sum budget={draft.total}/>
        if @flagged > 0 {
          <p class="left-out">
            <Icon name={icons.flag}/>"{@flagged.with_noun("target", "targets")} left out"
          </p>
        }
      </div>
    </div>
    <dl class="seasons">
      for i, season in Season.all key season {
        <div>
          <dt>{season.label} <small>{season.months}</small></dt>
          <dd>{length_text(@seasons[i].requested)}</dd>
          <dd aria-hidden="true"><Bar budget={@seasons[i]} full={@busiest}/></dd>
        </div>
      }
    </dl>
  </section>
}

// A budget, written as the sum that it is.
pub view Sum(budget: Budget) {
  <dl class="sum">
    <div class="whole"><dt>"Requested"</dt><dd>{length_text(budget.requested)}</dd></div>
    for activity in Activity.all {
      <div>
        <dt><i class="swatch is-{activity.name}"></i>{activity.label}</dt>
        <dd>{length_text(budget.minutes_of(activity))}</dd>
      </div>
    }
  </dl>
}

view Bar(budget: Budget, full: Int) {
  <div class="bar">
    for activity in Activity.all {
      percent = 100.0 * F64(budget.minutes_of(activity)) / F64(max(full, 1))
      <i class="is-{activity.name}" style.width="{percent.round_to(1)}%"></i>
    }
  </div>
}
