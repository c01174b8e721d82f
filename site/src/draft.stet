// The proposal that's being written, which the browser keeps, and the plan that follows from it.
import storage
import extra/undo
import ./rules/budget { Budget }
import ./rules/example
import ./rules/names { NamedTarget, Names, without_names }
import ./rules/plan { Entry, Plan }
import ./rules/proposal { Proposal }
import ./rules/target { Target }

var history = undo.History<Proposal>.new(max_steps: 200)
var last_burst: Text? = none
var chosen_id: Int? = none

// Earlier versions of the page saved here. It's only read, and stands in until the first change.
live earlier = storage.slot("proposal", example.galaxies())

// This area outlasts a crash. Undo would erase another tab's work, so it's forgotten when one
// saves.
live saved =
  storage.slot("proposal", @earlier.value, area: :unsent, on.outside_change: forget_history())

pub live current = @saved.value

// Saved text that couldn't be read. It's held here, since the next change is saved over it.
pub var unread: Text? = none

task hold_unread {
  restart on @saved.is_unreadable

  if @saved.is_unreadable {
    @unread = Storage.get(:unsent, "proposal")
  } else if @saved.found is none and @earlier.is_unreadable {
    @unread = Storage.get(:local, "proposal")
  }
}

// These two keep the plan from being made again when only a name, the title or the aim changes.
live targets = without_names(@current.targets)
live year = @current.year

pub live names = Names(@current.targets)
pub live planned = Plan(@targets, @year)
pub live total = Budget.of(@planned.sessions)

pub live selected: Entry? =
  @planned.entries.first_where(entry => entry.target.id == @chosen_id) else @planned.entries.first()

pub live can_undo = @history.can_undo()
pub live can_redo = @history.can_redo()

pub fn select(id: Int) { @chosen_id = id }

// Changes in a row that name the same `burst`, such as the keys typed in one field, undo as one.
pub fn change(make_change: fn(edit Proposal), burst: Text? = none) {
  var next = copy @current
  make_change(edit next)
  if next == @current { return }
  if burst is none or burst != @last_burst { @history.record(@current) }
  @last_burst = burst
  @saved.set(next)
}

pub fn change_target(id: Int, make_change: fn(edit Target), burst: Str? = none) {
  change(it => it.change_target(id, make_change), burst: burst.map(field => "{field} of {id}"))
}

pub fn rename(id: Int, name: Str) { change(it => it.rename(id, name), burst: "name of {id}") }

pub fn replace(other: Proposal) {
  change(it => it = copy other)
  @chosen_id = none
}

// Adds the targets as one step, and selects the first of them.
pub fn add(added: [NamedTarget]) {
  first_place = @current.targets.size
  change(it => for target in added { it.add(target) })
  @chosen_id = @current.targets.get(first_place)?.target.id
}

pub fn end_burst() { @last_burst = none }

pub fn undo_change() {
  var restored = copy @current
  if @history.undo(edit restored) { @saved.set(restored) }
  end_burst()
}

pub fn redo_change() {
  var restored = copy @current
  if @history.redo(edit restored) { @saved.set(restored) }
  end_burst()
}

fn forget_history() {
  @history.clear()
  end_burst()
}
