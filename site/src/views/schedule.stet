// The tab that has every session.
import browser
import icons { Icon }
import extra/data_table { DataTable, column }
import ../draft
import ../rules/calendar { date_text, year_text }
import ../rules/timetable
import ../rules/wording
import ./year_chart { WholeYear }

pub view Schedule() {
  live rows = timetable.rows(draft.planned, draft.names)
  live columns = [
    column("date", "Date", searchable: false),
    column("target", "Target", filter: true, cell_class: "wrap"),
    column("season", "Season", filter: true),
    column("hours", "SAST"),
    column("sidereal", "Sidereal time"),
    column("calibrator", "Calibrator"),
    column("lowest", "Lowest"),
    column("exposure", "Exposure"),
    column("calibration", "Calibration"),
    column("turning", "Turning"),
    column("requested", "Requested"),
  ]
  live table = data_table.table(@rows, row => "{row.start}", @columns, default_sort: "date")

  <div class="stack">
    <section class="panel stack">
      <h2>{year_text(draft.planned.year)}</h2>
      <WholeYear/>
    </section>
    <section class="panel stack">
      <header class="row">
        <h2>{@rows.size.with_noun("session", "sessions")}</h2>
        <span class="muted">
          "Lengths are in minutes. “Lowest” is the least elevation of any source that the session observes."
        </span>
        <button
          class="end"
          disabled={@rows.is_empty()}
          on.click={Files.download(File([timetable.csv_text(@rows)], "sessions.csv"))}
        >
          <Icon name={icons.download}/>"Download CSV"
        </button>
      </header>
      <DataTable
        table={@table}
        label="Sessions"
        empty="There are no sessions yet. Add a target that can be observed."
      >
        view cell(row, field) {
          match field {
            "date" => "{date_text(row.start)}"
            "lowest" => "{wording.degrees_text(row.lowest)}"
            else => "{@table.cell_text(row, field)}"
          }
        }
      </DataTable>
    </section>
  </div>
}
