// Keeps the keyboard on the big button, and the page from scrolling by itself.
import browser

// Gives the keyboard to the big button. `autofocus` and `Window.focus` would scroll to it as well.
pub action to_pad() {
  restart if running

  await next_draw()
  document.element("button#pad").focus(prevent_scroll: true)
}

// The lesson is at the top, so a reload shouldn't go back to where the page had been scrolled.
task open_at_top { window.history.scroll_restoration = :manual }
