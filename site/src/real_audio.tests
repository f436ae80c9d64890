// The other page tests fake the speaker, and these run the real one in Chromium.
import test_tabs
import ./notebooks { saved }
import ./player { answer, headline, next_phrase, open_with }

test "a turn can be played through the browser's own audio" with test_tabs {
  set_time_limit(120s)
  tab = open_with(saved())
  tab.set_frame_rate(4)
  next_phrase(tab)
  answer(tab, [0, 640, 1280, 1920, 2560])
  expect headline(tab) == "That's it!" and tab.browser_messages().is_empty()
}

// A reload while she plays hushes the speaker, and in Chromium a page that's unloading can't call a
// fake one.
test "pressing things at random breaks nothing" with test_tabs {
  set_time_limit(120s)
  tab = open_with(saved(bananas: 7))
  tab.set_frame_rate(4)
  tab.run_random_steps(60)
}
