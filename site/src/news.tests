// What the page says when someone falls, and for how long.
import random
import test_tabs { BrowserTab, becomes_true, css, wait }
import ./player { overload_pip, pile_up, play, set_off, stop_short, tap_keys }
import ./readings { marked, text, walk_ms }
import ./rules/acrobats { Acrobat }
import ./words { names }

with test_tabs

fn wait_for_fall(tab: BrowserTab, name: Str) {
  expect becomes_true(5s, () => tab.count(css("[data-fallen={name}]")) == 1)
}

test "news of a fall shows together with a warning, which outlasts it" {
  set_time_limit(120s)
  tab = set_off()
  for _ in 0..2 { stop_short(tab) }

  wait_for_fall(tab, "bruno")
  expect tab.is_visible("Bruno gave way.")
  warning = "Olga and Tiny are trembling! Crouch to share the load."
  wait(1s)
  expect tab.is_visible("Bruno gave way.") and tab.is_visible(warning)
  wait(2s)
  expect text(tab, ".commentary") == warning
}

test "the bell doesn't interrupt news of a fall, and isn't kept for later" {
  set_time_limit(120s)
  tab = set_off()
  tab.set_frame_rate(20)
  wait(11800ms)
  tab.key_down("up")
  wait(2900ms)
  expect marked(tab, "fallen").is_empty()
  for time in [250ms, 1050ms, 1s] {
    wait(time)
    expect text(tab, ".commentary") == "Tiny didn’t fit."
  }

  tab.key_up("up")
  wait(1s)
  expect text(tab, ".commentary") == ""
}

test "news of two falls shows oldest first, each for its own time" {
  set_time_limit(120s)
  tab = set_off()
  tap_keys(tab, overload_pip)
  wait(2s)
  tab.key_down("up")
  wait_for_fall(tab, "pip")
  wait(1400ms)
  expect text(tab, ".commentary") == "Pip gave way. Magda, Sven, Yuki, Lola and Remy didn’t fit."
  wait(1600ms)
  expect text(tab, ".commentary") == "Magda, Sven, Yuki, Lola and Remy didn’t fit."
}

test "news of a fall outranks a remark and waits out a pause, but ends with its walk" {
  set_time_limit(120s)
  tab = set_off()
  tap_keys(tab, overload_pip)
  wait_for_fall(tab, "pip")
  tab.press("w")
  expect tab.is_visible("Pip gave way.")
  expect not tab.is_visible("Get walking first, and then stop short.")
  tab.press("escape")
  wait(10s)
  tab.click("Carry on")
  wait(100ms)
  expect tab.is_visible("Pip gave way.")
  tab.press("escape")
  tab.click("Start over")
  expect text(tab, ".commentary") == "Anyone marked ✕ won’t fit through."
}

fn having(tab: BrowserTab, mark: Str) -> List<Acrobat> {
  if tab.count(css("[data-{mark}]")) == 0 { return [] }
  found = marked(tab, mark)
  Acrobat.all.filter(one => found.has(one.name))
}

// Some twenty seconds of clumsy play.
fn fumbling(seed: u64) -> Text {
  moves = ["a a a", "a a", "d d", "s", "w", "up*8 w", "up*20", "right*6", "*30", "*45"]
  var rng = random.new(seed)
  List.filled_by(24, _ => moves[rng.below(moves.size)]).join(" ")
}

test "in every frame, each fall of the last 2.8 seconds is told, and then just the warning" {
  set_time_limit(120s)
  script =
    each("{pile_up} *10 w *80", "*170 {overload_pip} *75 up*70 w *60", fumbling(1), fumbling(2))
  tab = set_off()
  var fallen = List<Acrobat>(), told = List<(Int, Text)>(), since = Map<Acrobat, Int>()
  play(tab, script, () => {
    now = walk_ms(tab)
    fallers = having(tab, "fallen").filter(one => not fallen.has(one))
    spent = fallers.filter(one => now - (since.get(one) else now) >= 4000)
    caught = fallers.filter(one => not spent.has(one))
    if not spent.is_empty() { told.push((now, "{names(spent)} gave way.")) }
    if not caught.is_empty() { told.push((now, "{names(caught)} didn’t fit.")) }
    fallen += fallers
    trembling = having(tab, "trembling")
    since = Map.of(trembling, one => (one, since.get(one) else now))

    var due = told.filter(((at_ms, _)) => now - at_ms < 2800).map(((_, said)) => said)
    if not trembling.is_empty() {
      verb = if trembling.size == 1 { "is" } else { "are" }
      due.push("{names(trembling)} {verb} trembling! Crouch to share the load.")
    }

    if due.is_empty() {
      expect not text(tab, ".commentary").contains("gave way")
        and not text(tab, ".commentary").contains("didn’t")
    } else {
      expect text(tab, ".commentary") == due.join(" ")
    }
  })

  expect not told.is_empty()
}

test "a screen reader is told the news, in a region that was there before it" {
  tab = set_off()
  expect tab.count(css("[role=log][aria-live=polite]")) == 1
  play(tab, "up*64", () => {})
  expect tab.texts(css("[role=log]")) == ["Tiny didn’t fit."]
}

test "a remark that's made during the news has only what's left of its own time" {
  tab = set_off()
  play(tab, "{overload_pip} *80", () => {})
  wait(1s)
  tab.press("w")
  expect text(tab, ".commentary") == "Pip gave way."
  wait(2700ms)
  expect text(tab, ".commentary") == "Get walking first, and then stop short."
  wait(100ms)
  expect text(tab, ".commentary") == ""
}
