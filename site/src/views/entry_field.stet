// A field whose text has to be read as a value. A slip stays in the field to be mended, with a line
// that says what's wrong, and the plan keeps the last value that could be read.
pub view EntryField<T: Owned + Copy>(
  label: Str,
  current: Text,
  parse: fn(Str) -> T?,
  rule: Str,
  // What the plan uses while the field is blank, if it may be.
  when_blank: Str = "",
  on.enter: T,
) {
  var typed: Text? = none
  var is_refused = false

  fn start_over() {
    @typed = none
    @is_refused = false
  }

  task follow_current {
    restart on current

    start_over()
  }

  <div class="entry">
    <label>
      {label}
      <input
        spellcheck="false"
        aria-invalid={@is_refused}
        value={@typed else current}
        on.input={@typed = value}
        on.keydown.escape={start_over()}
        on.change={
          if parse(value) is some(entered) {
            start_over()
            on.enter(entered)
          } else {
            @is_refused = true
          }
        }
      />
    </label>
    if @is_refused {
      <small class="danger" role="alert">
        "This {rule}. The plan still uses {if current.is_empty() { when_blank } else { current[..] }}."
      </small>
    }
  </div>
}
