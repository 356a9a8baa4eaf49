import test_tabs { BrowserTab, css, role, wait }
import ../playing { open_game }

with test_tabs

fn open_with_a_best_time() -> BrowserTab {
  tab = open_game()
  tab.store(:local, "records", `{"best_ticks":{"jalapeno":288}}`)
  tab
}

test "a keyboard can find out what the time beside a pepper means" {
  set_time_limit(120s)
  tab = open_with_a_best_time()
  tab.press("tab")
  wait(500ms)
  expect tab.is_focused("Jalapeño") and tab.texts(css(".best")) == ["7.2 s"]
  expect tab.texts(role(:tooltip)) == ["Your quickest full chorus: 7.2 s"]
}

test "every tooltip is on a button, where a keyboard can reach it" {
  set_time_limit(120s)
  tab = open_with_a_best_time()
  expect tab.count(css("button[data-tip]")) > 0
  for button in ["Take a bite", "Yogurt", "Pause", "How to play", "Got it"] {
    expect tab.count(css("[data-tip]:not(button)")) == 0
    tab.click(button)
  }
}

test "a best encore is shown with the best time, and fits beside any pepper" {
  set_time_limit(120s)
  tab = open_game()
  bests = `{"jalapeno":288,"piri_piri":4560,"scotch_bonnet":4800}`
  scores = `{"jalapeno":3,"piri_piri":12,"scotch_bonnet":20}`
  tab.store(:local, "records", `{"best_ticks":` + bests + `,"best_scores":` + scores + "}")
  tab.press("tab")
  wait(500ms)
  expect tab.texts(css(".best, .best-encore"))
    == ["7.2 s", "Encore 3", "100.0 s", "Encore 12", "100.0 s", "Encore 20"]
  expect tab.texts(role(:tooltip)) == ["Your quickest full chorus: 7.2 s. Your best encore: 3"]
  for width in [320, 500, 1280] {
    tab.resize(width, 800)
    for row in 1..=6 {
      expect not tab.overflows_horizontally(css(".pantry button:nth-child({row})"))
    }
  }
}

test "records that can't be read are left out, and the game still plays" {
  set_time_limit(120s)
  tab = open_with_a_best_time()
  expect tab.texts(css(".best")) == ["7.2 s"]
  tab.store(:local, "records", "nonsense", is_heard: false)
  tab.reload()
  expect tab.count(css(".pantry button")) == 6 and tab.count(css(".best, .best-encore")) == 0
  tab.click("Take a bite")
  expect tab.texts(css("#sparks")) == ["1,000 sparks"]
}
