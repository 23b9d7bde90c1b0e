import test_tabs { BrowserTab, css, open_tab, wait }
import ./player { hold, open_by_touch, overload_pip, set_off, tap_keys }
import ./readings { carried, marked, scales, spot, text }

with test_tabs

test "A and D lean, S crouches, and W stacks higher after a few steps" {
  tab = set_off()
  expect spot(tab, "pip") == "0, -210" and spot(tab, "bruno") == "-30, 0"
  tab.press("d")
  expect spot(tab, "pip") == "60, -210"
  tab.press("s")
  expect spot(tab, "pip") == "-60, -140"
  tab.press("a")
  expect spot(tab, "pip") == "-120, -140"
  tab.key_down("up")
  wait(300ms)
  tab.press("w")
  expect spot(tab, "pip") == "0, -210"
}

test "the scales show what each of the bottom row bears, from left to right" {
  tab = set_off()
  expect tab.texts(css(".scale")) == ["139 kg", "220 kg", "207 kg", "124 kg"]
}

test "those who wouldn't fit are marked, and the outline is solid once all would" {
  tab = set_off()
  expect marked(tab, "misfit") == ["tiny"] and tab.is_visible("Anyone marked ✕ won’t fit through.")
  expect tab.count(css(".guide.fits")) == 0
  expect tab.texts(css(".hint")) == ["That shape fits. Steer right."]
  hold(tab, "right", 600ms)
  expect marked(tab, "misfit").is_empty() and tab.count(css(".guide.fits")) == 1
  expect tab.texts(css(".hint")) == ["That fits. Walk on!"]
}

test "the doorway knocks off just those who were marked" {
  tab = set_off()
  warned = marked(tab, "misfit")
  hold(tab, "up", 3200ms)
  expect marked(tab, "fallen") == warned and tab.count(css(".rider")) == 10 - warned.size
}

test "the signs follow the walk, and the scales still add up to those who are left" {
  tab = set_off()
  expect tab.is_visible("Doorway 1 of 5") and tab.is_visible("The rehearsal room")
  expect tab.texts(css(".figures")) == ["10 aboard 690 kg", "0:00 of 1:00"]
  hold(tab, "up", 3200ms)
  expect tab.is_visible("Doorway 2 of 5") and tab.is_visible("The attic")
  expect tab.texts(css(".figures")) == ["9 aboard 603 kg", "0:03 of 1:00"]
  expect tab.texts(css(".scale")) == ["272 kg", "207 kg", "124 kg"]
  expect tab.texts(css(".commentary")) == ["Tiny didn’t fit."]
  expect tab.count(css(".gone")) == 1 and tab.count(css(".gone.costume-tiny")) == 1
}

test "a stop from a standstill is explained, for a moment" {
  tab = set_off()
  tab.press("w")
  expect tab.is_visible("Get walking first, and then stop short.")
  wait(3s)
  expect not tab.is_visible("Get walking first, and then stop short.")
}

// How long an acrobat's dial says that they have left.
fn ms_on_dial(tab: BrowserTab, name: Str) -> Int {
  dashes = tab.attribute(css("[data-trembling={name}] .time-left"), "stroke-dasharray") else ""
  dashes.cut(' ').0.to_int() else panic("{name}'s dial shows no time")
}

test "under six rows, Bruno trembles before he gives way" {
  tab = set_off()
  for _ in 0..2 {
    hold(tab, "up", 500ms)
    tab.press("space")
  }

  wait(3900ms)
  expect marked(tab, "trembling") == ["bruno"] and marked(tab, "fallen").is_empty()
  expect tab.count(css(".costume-bruno.straining")) == 1
  expect 50 < ms_on_dial(tab, "bruno") < 170
  expect tab.attribute(css(".time-left"), "pathLength") == "4000"
  expect tab.texts(css(".scale.overloaded")) == ["443 kg"]
  expect tab.is_visible("Bruno is trembling! Crouch to share the load.")
  wait(200ms)
  expect marked(tab, "fallen") == ["bruno"]
}

test "everyone who trembles, in any row, strains, has their own dial and is named in the warning" {
  tab = set_off()
  tap_keys(tab, overload_pip)
  wait(1s)
  expect marked(tab, "trembling") == ["pip"]
  expect tab.texts(css(".commentary")) == ["Pip is trembling! Crouch to share the load."]

  tab.press("a")
  wait(1s)
  expect marked(tab, "trembling") == ["magda", "pip"]
  expect tab.texts(css(".commentary")) == ["Magda and Pip are trembling! Crouch to share the load."]

  tab.press("a")
  wait(1s)
  expect marked(tab, "trembling") == ["magda", "remy", "pip"] and tab.count(css(".straining")) == 3
  expect tab.texts(css(".commentary"))
    == ["Magda, Remy and Pip are trembling! Crouch to share the load."]
  for (name, ms, height) in [("magda", 2000, 49), ("remy", 3000, 189), ("pip", 1000, 119)] {
    expect tab.count(css(".costume-{name}.straining")) == 1
    expect (ms_on_dial(tab, name) - ms).abs() < 60
    expect (tab.attribute(css("[data-trembling={name}]"), "transform") else "").ends_with(
      " -{height}.0)"
    )
  }

  tab.press("s")
  wait(2s)
  expect marked(tab, "trembling").is_empty() and marked(tab, "fallen").is_empty()
  expect tab.count(css(".straining")) == 0 and tab.count(css(".urgent")) == 0
}

test "two thumbs can walk and stop short, and a cancelled touch lets go" {
  tab = open_by_touch()
  tab.tap("The postie")
  tab.finger_down("Walk", 10.0, 10.0)
  wait(400ms)
  tab.finger_down("Stop short", 10.0, 10.0, finger: 2)
  tab.finger_up(finger: 2)
  expect spot(tab, "pip") == "0, -280" and tab.count(css(".down")) == 1
  tab.cancel_touch()
  expect tab.count(css(".down")) == 0
}

test "a button is let go even if the mouse has slid off it" {
  tab = set_off()
  tab.point_at("Walk", 10.0, 10.0)
  tab.pointer_down()
  tab.point_at(css(".room-sign"), 20.0, 20.0)
  expect tab.count(css(".down")) == 1
  tab.pointer_up()
  expect tab.count(css(".down")) == 0
}

test "a key that repeats crouches only once" {
  tab = set_off()
  tab.key_down("s")
  tab.key_repeat("s")
  expect tab.count(css(".scale")) == 5
}

test "a pause stops the clock and lets go of the keys" {
  tab = set_off()
  tab.key_down("up")
  wait(1100ms)
  tab.press("escape")
  wait(10s)
  tab.press("s")
  expect text(tab, "[role=timer] strong") == "0:01" and tab.count(css(".scale")) == 4
  tab.click("Carry on")
  wait(4s)
  expect text(tab, "[role=timer] strong") == "0:05" and tab.is_visible("Doorway 1 of 5")
}

test "leaving the tab pauses the walk" {
  tab = set_off()
  tab.hide()
  tab.show()
  expect tab.is_visible("Carry on")
}

test "starting over puts everyone back" {
  tab = set_off()
  hold(tab, "up", 3200ms)
  tab.click("Pause")
  tab.click("Start over")
  expect tab.texts(css(".figures")) == ["10 aboard 690 kg", "0:00 of 1:00"]
  expect marked(tab, "fallen").is_empty() and not tab.is_visible("Tiny didn’t fit.")
}

test "turning the sound off is remembered" {
  tab = open_tab("/")
  tab.click("The postie")
  tab.click("Turn sound off")
  tab.reload()
  tab.click("The postie")
  expect tab.is_visible("Turn sound on")
}

test "Space stops short even while a button has the focus" {
  tab = set_off()
  tab.click("Turn sound on")
  hold(tab, "up", 400ms)
  tab.press("space")
  expect tab.count(css(".scale")) == 3 and tab.is_visible("Turn sound off")
}

test "the outline is the next doorway's, at the troupe's own size" {
  tab = set_off()
  hold(tab, "up", 3200ms)
  expect tab.attribute(css(".chalk"), "d") == "M-215.0 0.0 -215.0 -256.0 185.0 -256.0 185.0 0.0Z"
}

test "a lean that's held moves the weight over, and the scales add up at every frame" {
  tab = set_off()
  always(() => scales(tab).sum() == 690, () => hold(tab, "d", 1s))
  expect scales(tab)[0] == 87 and scales(tab)[3] > 190
}

test "the visitor calls out, and the clock turns red only once it's past the limit" {
  set_time_limit(120s)
  tab = set_off()
  tab.set_frame_rate(20)
  wait(16s)
  expect tab.texts(css(".commentary")) == ["Ding-dong! “Parcel!”"]
  wait(44500ms)
  expect text(tab, "[role=timer] strong") == "1:00" and tab.count(css(".late")) == 0
  wait(1s)
  expect tab.count(css(".late")) == 1
}

test "a phone has room for every control" {
  tab = set_off()
  tab.resize(360, 640)
  for box in tab.bounding_boxes(css("button")) {
    expect box.x >= 0.0 and box.x + box.width <= 360.0 and box.y + box.height <= 640.0
  }
}

test "steering leaves the top behind for a moment, and a mark stays on its acrobat" {
  tab = set_off()
  expect tab.attribute(css("[data-misfit=tiny]"), "transform") == "translate(-90.0 -49.0)"
  hold(tab, "left", 200ms)
  expect carried(tab, "bruno") < -10.0 and carried(tab, "pip") > carried(tab, "bruno") + 4.0
  wait(3s)
  expect carried(tab, "pip").is_near(carried(tab, "bruno"), 0.2)
  mark = "translate({(carried(tab, "tiny") - 90.0).to_fixed(1)} -49.0)"
  expect tab.attribute(css("[data-misfit=tiny]"), "transform") == mark
}
