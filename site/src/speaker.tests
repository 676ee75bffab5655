// These run in Chromium with its real audio thread. test/listen.py hears what comes out.
import test_tabs { becomes_true, open_tab }

test "the synth starts, and starts again after a reload" with test_tabs {
  tab = open_tab("/")
  for _ in 0..2 {
    tab.click("My headphones are on")
    expect becomes_true(10s, () => tab.is_visible("Volume"))
    tab.reload()
  }
}

test "clicking, typing and reloading at random never breaks the page" with test_tabs {
  set_time_limit(120s)
  open_tab("/").run_random_steps(60)
}
