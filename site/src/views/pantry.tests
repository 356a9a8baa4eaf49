import test_tabs { BrowserTab, css, role, wait }
import ../playing { open_game }

with test_tabs

fn open_with_a_best_time() -> BrowserTab {
  tab = open_game()
  tab.store(:local, "records", `{"best_ticks":{"jalapeno":288}}`)
  tab
}

test "a keyboard can find out what the time beside a pepper means" {
  set_time_limit(120s)
  tab = open_with_a_best_time()
  tab.press("tab")
  wait(500ms)
  expect tab.is_focused("Jalapeño") and tab.texts(css(".best")) == ["7.2 s"]
  expect tab.texts(role(:tooltip)) == ["Your quickest full chorus: 7.2 s"]
}

test "every tooltip is on a button, where a keyboard can reach it" {
  set_time_limit(120s)
  tab = open_with_a_best_time()
  expect tab.count(css("button[data-tip]")) > 0
  for button in ["Take a bite", "Yogurt", "Pause", "How to play", "Got it"] {
    expect tab.count(css("[data-tip]:not(button)")) == 0
    tab.click(button)
  }
}
