// What the page draws to warn the player, read back and compared with the rules.
import test_tabs { BrowserTab, becomes_true, css, open_tab, wait }
import ./art/camera { path_of }
import ./player {
  begin_day, begin_walk, follow, hold, key_for, overload_pip, play, set_off, stop_short, tap_keys,
  walk_to,
}
import ./readings { carried, marked, scales, walk_ms }
import ./rules/acrobats { Acrobat }
import ./rules/bodies { Stance }
import ./rules/changes { after, changes_to }
import ./rules/house { Room, doorway_count }
import ./rules/loads { loads }
import ./rules/places { Side }
import ./rules/visitors { Visitor }

with test_tabs

fn looking(tab: BrowserTab, mood: Str) -> List<Text> {
  Acrobat.all
    .filter(one => tab.count(css(".rider .costume-{one.name}.{mood}")) > 0)
    .map(one => "{one.name}")
}

test "in every lean of every height, the marks, the warning and the scales show the true loads" {
  set_time_limit(120s)
  (rows, side) = (each(2..=6), each(Side.all))
  tab = set_off()
  tab.set_frame_rate(20)
  for _ in 0..(rows - 4).abs() {
    hold(tab, "up", 450ms)
    tab.press(key_for(if rows < 4 { :crouch } else { :stop }))
  }

  for beats in 0..8 {
    wait(200ms)
    borne = loads(after(changes_to(rows, List.filled(beats, side))), 50)
    overloaded = borne.filter(load => load.kilos > load.acrobat.kilos + load.acrobat.strength)
    names = overloaded.map(load => "{load.acrobat.name}")
    expect marked(tab, "trembling") == names and looking(tab, "straining") == names
    expect tab.count(css(".urgent")) == min(names.size, 1)
    expect overloaded.all(load => tab.has_text(css(".urgent"), load.acrobat.title))

    floor = borne.filter(load => load.place.row == 0).sorted_by(load => load.place.slot)
    expect tab.texts(css(".scale")) == floor.map(load => "{load.kilos} kg")
    expect tab.texts(css(".scale.overloaded"))
      == floor.filter(load => overloaded.has(load)).map(load => "{load.kilos} kg")
    tab.press(key_for(:lean(side)))
  }
}

test "in the attic, someone overloaded trembles, gives way, and is seen to fall" {
  set_time_limit(120s)
  tab = set_off()
  hold(tab, "right", 500ms)
  walk_to(tab, "The attic")
  tap_keys(tab, overload_pip)
  wait(3900ms)
  expect marked(tab, "trembling") == ["pip"] and tab.is_visible(css("[data-trembling=pip] .dial"))
  expect tab.texts(css(".commentary")) == ["Pip is trembling! Crouch to share the load."]
  wait(300ms)
  expect marked(tab, "fallen") == ["pip"] and tab.count(css("[data-acrobat=pip]")) == 0
  expect tab.texts(css(".figures"))[0] == "9 aboard 652 kg"
}

test "the marks cover every row, and whoever has one looks worried" {
  tab = set_off()
  hold(tab, "left", 600ms)
  wait(2s)
  misfits: List<Text> = ["bruno", "tiny", "kofi", "sven", "lola", "pip"]
  expect marked(tab, "misfit") == misfits and looking(tab, "worried") == misfits
  hold(tab, "up", 3200ms)
  expect marked(tab, "fallen") == misfits
  expect tab.texts(css(".commentary")) == ["Bruno, Tiny, Kofi, Sven, Lola and Pip didn’t fit."]
}

test "a swaying tower is drawn and marked just as the rules judge it, right to the top" {
  tab = set_off()
  for _ in 0..2 { stop_short(tab) }

  tower = after([:stack_higher, :stack_higher])
  var most_sway = 0.0
  for _ in 0..5 {
    hold(tab, "right", 200ms)
    x = carried(tab, "bruno")
    stance = Stance { x, sway: (carried(tab, "pip") - x) / 25.0 }
    caught = bodies.misfits(tower, stance, Room.studio.doorway())
    most_sway = max(most_sway, stance.sway.abs())
    expect caught.has(:pip)
    expect marked(tab, "misfit") == caught.map(one => "{one.name}")
    expect tab.count(css(".guide.fits")) == 0 and not tab.is_visible("That fits. Walk on!")
    for one, place in tower.places {
      expect carried(tab, one.name).is_near(stance.shift(place.row), 0.15)
      if not caught.has(one) { continue }
      mark = "{(carried(tab, one.name) + F64(place.x() - tower.middle())).to_fixed(1)} {-place.y() - 49}.0"
      expect tab.attribute(css("[data-misfit={one.name}]"), "transform") == "translate({mark})"
    }
  }

  expect most_sway > 0.3
}

test "someone who trembles and won't fit has both marks" {
  tab = set_off()
  tap_keys(tab, overload_pip)
  wait(100ms)
  expect marked(tab, "trembling") == ["pip"] and marked(tab, "misfit").has("pip")
}

test "each scale is under the one whose load it shows" {
  tab = set_off()
  hold(tab, "right", 500ms)
  wait(4s)
  for (load, x) in [("139 kg", -90.0), ("220 kg", -30.0), ("207 kg", 30.0), ("124 kg", 90.0)] {
    expect tab.attribute(css(".scale", text: load), "transform")
      == "translate({(carried(tab, "bruno") + x).to_fixed(1)} 24.0)"
  }
}

test "in every room, the wall, its furniture and the outline are the doorway that the rules use" {
  set_time_limit(120s)
  visitor = each(Visitor.neighbor, :impresario)
  tab = set_off(visitor: visitor.title)
  tab.set_frame_rate(20)
  for room in visitor.route()[..doorway_count(visitor.route())] {
    walk_to(tab, room.title)
    doorway = room.doorway()
    expect tab.attribute(css(".chalk"), "d") == path_of(doorway.opening)
    expect tab.attribute(css(".room-{room.name} .jamb"), "d") == path_of(doorway.opening)
    expect tab.attribute(css(".blocked"), "d")
      == doorway.obstacles.map(obstacle => path_of(obstacle.outline())).join("")
    for obstacle in doorway.obstacles {
      corner = "translate({obstacle.area.left} {-obstacle.area.top})"
      expect tab.count(css(".room-{room.name} g[transform^='{corner}']")) == 1
    }

    aboard = Acrobat.all.filter(one => tab.count(css("[data-acrobat={one.name}]")) == 1)
    kilos = aboard.sum(one => one.kilos)
    expect tab.texts(css(".aboard")) == ["{aboard.size} aboard {kilos} kg"]
    expect scales(tab).sum() == kilos and tab.count(css(".gone")) == 10 - aboard.size
  }
}

test "the outline shows what's in the way, and the hall has none" {
  set_time_limit(120s)
  tab = set_off(visitor: "The impresario")
  tab.set_frame_rate(20)
  expect tab.attribute(css(".blocked"), "d") == ""
  walk_to(tab, "The landing")
  expect tab.attribute(css(".blocked"), "d")
    == "M-121.0 -190.0 -92.0 -262.0 -65.0 -262.0 -65.0 -500.0 -61.0 -500.0 -61.0 -262.0 -34.0 -262.0 -5.0 -190.0Z"

  tab.reload()
  tab.click("The postie")
  for room in ["The attic", "The linen room", "The landing", "The stairs", "The front hall"] {
    expect tab.count(css(".guide")) == 1
    walk_to(tab, room)
  }

  expect tab.count(css(".guide")) == 0 and tab.is_visible("Nearly there")
  expect tab.texts(css(".hint")) == ["Strike a pose, and walk up to the door."]
}

test "at either wall of the front hall, nobody has a ✕ or looks worried, and all ten get the door" {
  set_time_limit(120s)
  (wall, is_busy) = each(("right", false), ("left", false), ("right", true), ("left", true))
  tab = open_tab("/")
  var expert = if is_busy { begin_day(tab, 8) } else { begin_walk(tab, :postie) }
  expert.reach(:hall)
  expert.line_up(4, [], 0.0)
  follow(tab, edit expert)
  play(tab, "{wall}*40 up*40", () => {
    expect marked(tab, "misfit") == [] and looking(tab, "worried") == []
  })

  expect tab.has_text(css(".tally"), "10 of 10 aboard")
}

test "in the front hall, six rows have no ✕ or outline, but Bruno still trembles and gives way" {
  set_time_limit(120s)
  tab = open_tab("/")
  var expert = begin_walk(tab, :postie)
  expert.reach(:hall)
  expert.line_up(6, [], 0.0)
  follow(tab, edit expert)
  hold(tab, "right", 2s)
  expect marked(tab, "misfit") == [] and tab.count(css(".guide")) == 0
  expect tab.is_visible("Strike a pose, and walk up to the door.")
  expect marked(tab, "trembling") == ["bruno"]
  expect becomes_true(3s, () => tab.is_visible("Bruno gave way."))
  tab.press("s")
  walk_to(tab, "The Chimney")
  expect tab.has_text(css(".tally"), "9 of 10 aboard")
  expect tab.is_visible("Left behind: Bruno in the front hall.")
}

test "the marks stay on a troupe that would only bounce, and after it has" {
  set_time_limit(120s)
  tab = set_off()
  hold(tab, "left", 2s)
  wait(2s)
  expect marked(tab, "misfit").size == 10 and tab.is_visible("That shape fits. Steer right.")
  hold(tab, "up", 3200ms)
  expect tab.is_visible("Oof! That’s the wall. Steer to the doorway.")
  expect tab.is_visible("10 aboard") and tab.is_visible("Doorway 1 of 5")
  expect marked(tab, "misfit").size == 10
}

test "at the right wall of the rehearsal room, Magda has a ✕ and looks worried" {
  tab = set_off()
  hold(tab, "right", 2s)
  expect marked(tab, "misfit").has("magda") and looking(tab, "worried").has("magda")
}

test "the commentary tells of a bump, a clear doorway and giving way" {
  set_time_limit(120s)
  tab = set_off()
  hold(tab, "left", 2s)
  hold(tab, "up", 3200ms)
  expect tab.texts(css(".commentary")) == ["Oof! That’s the wall. Steer to the doorway."]
  hold(tab, "right", 2050ms)
  wait(1s)
  walk_to(tab, "The attic")
  expect tab.texts(css(".commentary")) == ["Hup! Nobody touched the sides."]
  tap_keys(tab, overload_pip)
  wait(4200ms)
  expect tab.texts(css(".commentary")) == ["Pip gave way."]
}

test "the bar shows how much patience is left" {
  tab = set_off(visitor: "Mrs. Pruitt")
  wait(2s)
  expect tab.attribute(css("progress"), "max") == "75000"
  left = (tab.attribute(css("progress"), "value") else "").to_int() else 0
  expect 72_950 <= left <= 73_100
}

test "the bell gives way to a fall in the same frame, and isn't announced later" {
  set_time_limit(120s)
  tab = set_off()
  tab.set_frame_rate(20)

  // Pip will give way in the 81st frame of trembling.
  expect becomes_true(12s, () => walk_ms(tab) == 15_000 - 4050)
  tap_keys(tab, overload_pip)
  wait(4s)
  expect marked(tab, "fallen").is_empty() and not tab.is_visible("Ding-dong! “Parcel!”")
  wait(50ms)
  tab.press("s")
  expect marked(tab, "fallen") == ["pip"]
  wait(50ms)
  expect tab.texts(css(".commentary")) == ["Pip gave way."]
  wait(2750ms)
  expect tab.texts(css(".commentary")) == [""]
}

test "the bell is still announced in a frame in which someone climbs" {
  set_time_limit(120s)
  tab = set_off()
  tab.set_frame_rate(20)

  // A held lean's second beat comes 450 ms after its first.
  expect becomes_true(15s, () => walk_ms(tab) == 15_000 - 450)
  tab.key_down("d")
  wait(400ms)
  before = scales(tab)[3]
  expect not tab.is_visible("Ding-dong! “Parcel!”")
  wait(50ms)
  expect scales(tab)[3] > before + 20
  expect tab.texts(css(".commentary")) == ["Ding-dong! “Parcel!”"]
}
