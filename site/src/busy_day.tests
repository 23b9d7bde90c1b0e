// A busy day, played through the page.
import test_tabs { BrowserTab, css, open_tab, role, wait }
import ./player { begin_day, follow, hold, stop_short }

with test_tabs

// The first caller's wish on each of these days.
const tower_day = 8
const pyramid_day = 24

fn text(tab: BrowserTab, selector: Str) -> Text { tab.texts(css(selector)).join("") }

test "a random day is offered, and begins with the postie" {
  tab = open_tab("/")
  tab.store(:local, "muted", "true")
  var offered = Set<Text>()
  for _ in 0..3 {
    offered.add(tab.value("Day"))
    tab.click("Begin the day")
    expect tab.texts(css(".figures")) == ["10 aboard 690 kg", "0:00 of 1:00"]
    expect tab.is_visible("Doorway 1 of 4") and tab.has_text(css(".wish"), "Caller 1 wants")
    tab.click("Pause")
    tab.click("Back upstairs")
  }

  expect offered.size == 3
}

test "anything but a day's number is refused, and the page says why" {
  tab = open_tab("/")
  tab.store(:local, "muted", "true")
  tab.type("Day", each("0", "10000", "2.5", "abc", ""))
  if each(true, false) { tab.click("Begin the day") } else { tab.press_in("Day", "enter") }
  expect tab.texts(role(:alert)) == ["A day is a whole number from 1 to 9999."]
  expect tab.is_visible("A busy day") and tab.is_focused("Day")
  tab.type("Day", "9999")
  expect not tab.is_visible("A day is a whole number from 1 to 9999.")
  tab.press("enter")
  tab.press("s")
  expect tab.is_visible("Doorway 1 of 4") and tab.count(css(".scale")) == 5
}

test "the sign still says how to steer, but not which shape fits" {
  tab = open_tab("/")
  _ = begin_day(tab, 1)
  expect text(tab, ".hint") == "That shape fits. Steer right."
  for _ in 0..2 { stop_short(tab) }

  expect text(tab, ".hint") == "Find a shape that fits."
}

test "in the hall, the sign says how the pose is made, and names the present one" {
  set_time_limit(120s)
  tab = open_tab("/")
  var expert = begin_day(tab, tower_day)
  expect text(tab, ".wish") == "Caller 1 wants the Leaning Tower" and text(tab, ".present") == ""
  expert.reach(:hall)
  expert.tap(:crouch)
  follow(tab, edit expert)
  stop_short(tab)
  for name in ["Great Pyramid", "Haystack", "Leaning Tower"] {
    expect text(tab, ".present") == "Now: the {name}"
    expect text(tab, ".wish") == "Caller 1 wants the Leaning Tower"
    expect text(tab, ".hint") == "Four rows, then lean left twice."
    tab.press("d")
  }
}

test "a wish for the Great Pyramid becomes the Haystack once someone has fallen" {
  tab = open_tab("/")
  _ = begin_day(tab, pyramid_day)
  expect text(tab, ".wish") == "Caller 1 wants the Great Pyramid"
  hold(tab, "up", 3200ms)
  expect tab.is_visible("Tiny didn’t fit.") and text(tab, ".wish") == "Caller 1 wants the Haystack"
}
