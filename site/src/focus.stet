import browser

// Gives the keyboard to the big button. `autofocus` and `Window.focus` would scroll to it as well.
pub action to_pad() {
  restart if running

  await next_draw()
  document.element("button#pad").focus(prevent_scroll: true)
}
