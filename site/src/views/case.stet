// The tab that has the proposal's cover details, and the technical case that's written from them.
import browser
import icons { Icon }
import extra/data_table { column }
import widgets/toasts
import ../draft
import ../rules/calendar { first_year, last_year, year_text }
import ../rules/instrument
import ../rules/technical_case { Case, Line, MemberLine }

pub view TechnicalCase() {
  live written = technical_case.write(draft.current, draft.planned)

  <div class="desk">
    <aside class="panel stack" aria-label="Cover details">
      <CoverFields/>
      <div class="row">
        <button class="primary" on.click={Window.print()}>
          <Icon name={icons.printer}/>"Print"
        </button>
        <button on.click={copy_text(@written.plain_text())}>"Copy"</button>
        <button on.click={Files.download(File([@written.plain_text()], "technical-case.txt"))}>
          "Download"
        </button>
      </div>
    </aside>
    <Sheet written={@written}/>
  </div>
}

action copy_text(text: Text) {
  skip if running

  if await Clipboard.write(text) {
    toasts.show("The technical case was copied.", kind: :success)
  } else {
    toasts.show("This browser wouldn't copy it. Try Download.", kind: :error)
  }
}

view CoverFields() {
  <label>
    "Title"
    <input
      value={draft.current.title}
      on.input={draft.change(it => it.title = copy value, burst: "title")}
      on.blur={draft.end_burst()}
    />
  </label>
  <label>
    "Investigator"
    <input
      value={draft.current.investigator}
      on.input={draft.change(it => it.investigator = copy value, burst: "investigator")}
      on.blur={draft.end_burst()}
    />
  </label>
  <label>
    "Observing year"
    <select value={draft.current.year} on.change={draft.change(it => it.year = value)}>
      for year in first_year..=last_year { <option value="{year}">{year_text(year)}</option> }
    </select>
  </label>
  <label>
    "Scientific aim"
    <textarea
      rows="6"
      value={draft.current.aim}
      on.input={draft.change(it => it.aim = copy value, burst: "aim")}
      on.blur={draft.end_burst()}
    ></textarea>
  </label>
}

view Sheet(written: Case) {
  <article class="panel sheet">
    <header>
      <p class="kicker">"Technical case"</p>
      <h2>{written.heading}</h2>
      <p class="byline">{written.byline}</p>
    </header>
    for section in written.sections {
      <section aria-label={section.title}>
        <h3>{section.title}</h3>
        for i, paragraph in section.paragraphs key i {
          <p>
            if not paragraph.lead.is_empty() { <strong>"{paragraph.lead}. "</strong> }
            {paragraph.body}
          </p>
          if not paragraph.members.is_empty() {
            <Members group={paragraph.lead} lines={paragraph.members}/>
          }
        }
        if not section.lines.is_empty() { <Hours title={section.title} lines={section.lines}/> }
      </section>
    }
    <footer>"The {instrument.name} and its figures are made up."</footer>
  </article>
}

view Hours(title: Str, lines: List<Line>) {
  live columns = [
    column("label", "For", sortable: false, cell_class: "wrap"),
    column("sessions", "Sessions", sortable: false, numeric: true),
    column("exposure", "Exposure", sortable: false, numeric: true),
    column("calibration", "Calibration", sortable: false, numeric: true),
    column("turning", "Turning", sortable: false, numeric: true),
    column("requested", "Requested", sortable: false, numeric: true),
  ]
  live table = data_table.table(lines, line => line.id, @columns, query: data_table.Query {
    page_size: lines.size,
  })

  <data_table.Table class="hours-table" table={@table} label={title}/>
}

view Members(group: Str, lines: List<MemberLine>) {
  live columns = [
    column("name", "Member", sortable: false, cell_class: "wrap"),
    column("position", "J2000 position", sortable: false),
    column("signal", "Signal", sortable: false, numeric: true),
    column("significance", "Significance", sortable: false, numeric: true),
    column("exposure", "Exposure", sortable: false, numeric: true),
  ]
  live table = data_table.table(lines, line => line.id, @columns, query: data_table.Query {
    page_size: lines.size,
  })

  <div class="members"><data_table.Table table={@table} label="Members of {group}"/></div>
}
