import test_tabs
import ./player { answer, headline, next_phrase, open_with }

// The other page tests fake the speaker, and this one runs the real one in Chromium.
test "a turn can be played through the browser's own audio" with test_tabs {
  set_time_limit(120s)
  tab = open_with("\{}")
  tab.set_frame_rate(4)
  next_phrase(tab)
  answer(tab, [0, 640, 1280, 1920, 2560])
  expect headline(tab) == "That's it!" and tab.browser_messages().is_empty()
}
