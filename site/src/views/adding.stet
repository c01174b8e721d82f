// The two ways to add targets: one at a time, or as a pasted list.
import icons { Icon }
import text_search
import widgets/combobox { Combobox }
import widgets/dialog { AlertDialog }
import ../draft
import ../rules/known_sources { KnownSource }
import ../rules/typed_targets

type Way = one | list

// These outlast their dialogs, so that a stray Escape loses nothing. Add and Cancel clear them.
var name = ""
var ra = ""
var dec = ""
var list_text = ""
var list_group = ""

pub view AddButtons() {
  var open: Way? = none

  <div class="buttons">
    <button class="primary" on.click={@open = :one}><Icon name={icons.plus}/>"Add a target"</button>
    <button on.click={@open = :list}>"Paste a list"</button>
  </div>
  match @open {
    some(:one) => <AddOne on.close={@open = none}/>
    some(:list) => <AddList on.close={@open = none}/>
    none => {}
  }
}

view AddOne(on.close) {
  var mistake: Text? = none
  live matches = known_sources.all.filter(source => text_search.contains(source.name, @name.trim()))

  fn fill_in(source: KnownSource) {
    (@name, @ra, @dec) = (source.name, "{source.position.ra}", "{source.position.dec}")
    @mistake = none
  }

  fn add() {
    target = typed_targets.read(@name, @ra, @dec) catch e {
      @mistake = e.reason
      return
    }

    draft.add([target])
    finish()
  }

  fn finish() {
    (@name, @ra, @dec) = ("", "", "")
    on.close()
  }

  <AlertDialog aria-label="New target" on.close={on.close()}>
    <form class="stack" on.submit={add()}>
      <h2>"New target"</h2>
      <label>
        "Source name"
        <Combobox
          autofocus
          aria-label="Source name"
          text={@name}
          options={@matches}
          on.input={@name = value}
          on.pick={fill_in(value)}
        >
          view row(source) { {source.name} }
        </Combobox>
        <small>
          "Use your own, or pick a famous one such as Vela or M87 to fill in its position."
        </small>
      </label>
      <div class="pair">
        <label>
          "Right ascension, J2000" <input placeholder="hh:mm:ss or degrees" value={edit @ra}/>
        </label>
        <label>
          "Declination, J2000" <input placeholder="±dd:mm:ss or degrees" value={edit @dec}/>
        </label>
      </div>
      if @mistake is some(reason) { <p class="alert danger" role="alert">{reason}</p> }
      <footer>
        <button type="button" on.click={finish()}>"Cancel"</button>
        <button class="primary">"Add"</button>
      </footer>
    </form>
  </AlertDialog>
}

view AddList(on.close) {
  live listing = typed_targets.read_list(@list_text)

  fn add() {
    var added = copy @listing.targets
    for edit it in added { it.target.group = @list_group.trim() }
    draft.add(added)
    finish()
  }

  fn finish() {
    (@list_text, @list_group) = ("", "")
    on.close()
  }

  <AlertDialog aria-label="Paste targets" on.close={on.close()}>
    <form class="stack" on.submit={add()}>
      <h2>"Paste targets"</h2>
      <label>
        "One target on each line"
        <textarea
          autofocus
          aria-label="One target on each line"
          spellcheck="false"
          placeholder="Pictor A, 05:19:49.7, -45:46:44, 30"
          value={edit @list_text}
        ></textarea>
        <small>
          "Give its name, right ascension, declination and, if you like, its faintest signal in µJy. Cells from a spreadsheet work too."
        </small>
      </label>
      if @listing.mistakes.size + @listing.notes.size > 0 {
        <ul class="mistakes" role="status">
          for mistake in @listing.mistakes { <li class="danger">{mistake}</li> }
          for note in @listing.notes { <li class="muted">{note}</li> }
        </ul>
      }
      <label>
        "Group"
        <input aria-label="Group" spellcheck="false" value={edit @list_group}/>
        <small>
          "Optional. Nearby targets in one group share sessions. If the group is there already, these take its receiver, calibrator, darkness and season."
        </small>
      </label>
      <footer>
        <button type="button" on.click={finish()}>"Cancel"</button>
        <button
          class="primary"
          disabled={@listing.targets.is_empty() or not @listing.mistakes.is_empty()}
        >
          "Add {@listing.targets.size.with_noun("target", "targets")}"
        </button>
      </footer>
    </form>
  </AlertDialog>
}
