// The first half of a double click can close a dialog, and leave the second to land on what was
// behind it. Stet drops that click, but a slider, a select or a field acts on the press alone.
import browser

// Two presses that are this close are one double click or tap. These are milliseconds and pixels.
const double_click_time = 500.0
const double_click_distance = 16.0

// This draws nothing. It keeps the presses that are meant for any dialog from the rest of the page.
pub view DialogGuard() {
  // The last press in a dialog, until there's one that's meant for the page.
  var dialog_press: MouseEvent? = none
  var is_stray = false

  // A drag starts here, before the browser has counted the clicks.
  fn begin_press(event: MouseEvent) {
    if is_in_dialog(event) {
      @dialog_press = event
      @is_stray = false
    } else {
      @is_stray = @dialog_press is some(first) and are_close(first, event)
      if @is_stray { event.stop_propagation() }
    }
  }

  // The browser's count goes by her own settings, which may allow a slower double click.
  fn count_press(event: MouseEvent) {
    if is_in_dialog(event) { return }
    if @dialog_press is not none and event.detail > 1 { @is_stray = true }
    if not @is_stray { @dialog_press = none }
    drop_if_stray(event)
  }

  // A click that comes from the keyboard has a count of 0.
  fn drop_if_stray(event: MouseEvent) {
    if not @is_stray or event.detail == 0 { return }
    event.prevent_default()
    event.stop_propagation()
  }

  // These capture, so that they hear each event before its target does.
  task listen {
    document.on_pointerdown(event => begin_press(event), capture: true)
    document.on_mousedown(event => count_press(event), capture: true)
    document.on_click(event => drop_if_stray(event), capture: true)
    document.on_dblclick(event => drop_if_stray(event), capture: true)
    await until false
  }
}

fn is_in_dialog(event: MouseEvent) -> Bool { event.target_element?.closest("dialog") is not none }

fn are_close(first: MouseEvent, second: MouseEvent) -> Bool {
  second.time_stamp - first.time_stamp <= double_click_time
    and (second.client_x - first.client_x).hypot(second.client_y - first.client_y)
      <= double_click_distance
}
