import test_tabs { css, open_tab, role, wait }

with test_tabs

test "the clock doesn't run, and keys do nothing, until a visitor is chosen" {
  tab = open_tab("/")
  expect tab.texts(css(".record")) == ["5 doorways", "7 doorways", "9 doorways"]
  tab.press("s")
  wait(3s)
  tab.click("The impresario")
  expect tab.texts(css(".figures")) == ["10 aboard 690 kg", "0:00 of 1:30"]
  expect tab.is_visible("Doorway 1 of 9") and tab.count(css(".scale")) == 4
}

test "Space starts the first walk, and the keys work at once" {
  tab = open_tab("/")
  tab.press("space")
  tab.press("s")
  expect tab.is_visible("Doorway 1 of 5") and tab.count(css(".scale")) == 5
}

test "each ticket shows its own record and stars" {
  tab = open_tab("/")
  tab.store(:local, "records", `{"neighbor":{"aboard":8,"ms":70500}}`)
  expect tab.texts(css(".record")) == ["5 doorways", "Best: 8 aboard in 1:10", "9 doorways"]
  expect tab.count(css(".won")) == 2 and tab.count(role(:img, "2 of 3 stars")) == 1
}

test "a time is judged by its own visitor's patience" {
  tab = open_tab("/")
  score = `{"aboard":10,"ms":80000}`
  tab.store(:local, "records", "\{\"postie\":{score},\"impresario\":{score}}")
  expect tab.count(role(:img, "2 of 3 stars")) == 1 and tab.count(role(:img, "3 of 3 stars")) == 1
}

test "leaving the first screen doesn't start a paused walk" {
  tab = open_tab("/")
  tab.hide()
  tab.show()
  expect tab.is_visible("Who’s ringing?") and not tab.is_visible("Carry on")
}

test "a record that has been tampered with is ignored" {
  tab = open_tab("/")
  tab.store(:local, "records", each(`{"postie":{"aboard":99,"ms":-5}}`, "nonsense"))
  tab.reload()
  expect tab.texts(css(".record")) == ["5 doorways", "7 doorways", "9 doorways"]
}

test "giving up goes back to a whole pyramid, and sets no record" {
  set_time_limit(120s)
  tab = open_tab("/")
  tab.click("The postie")
  tab.key_down("up")
  wait(3500ms)
  tab.press("escape")
  tab.click("Back upstairs")
  expect tab.is_visible("Who’s ringing?")
  expect tab.count(css(".rider")) == 10 and tab.count(css(".won")) == 0
}

test "clicking about at random never breaks the page" {
  set_time_limit(120s)
  tab = open_tab("/")
  tab.set_frame_rate(10)
  tab.run_random_steps(60)
}
