// How much room the window has.

var window_width = Window.size().0

// This matches the width at which the styles put the editor under the list.
pub live is_narrow = @window_width <= 760

// A narrow chart is drawn with less width, and isn't shrunk, so that its labels stay readable.
pub live chart_width = if @is_narrow { 400.0 } else { 900.0 }

task follow_window {
  loop {
    await Window.wait_for(["resize"])
    @window_width = Window.size().0
  }
}
