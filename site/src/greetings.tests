// What the visitors call through the door, and what they say when it opens.
import test_tabs { css, open_tab, wait }
import ./player { begin_day, begin_walk, follow, hold, set_off }
import ./readings { text }

with test_tabs

test "Mrs. Pruitt calls out at each ring, and repeats her last words once she has run out" {
  set_time_limit(120s)
  tab = set_off(visitor: "Mrs. Pruitt")
  tab.set_frame_rate(20)
  wait(200ms)
  for call in [
    "Yoo-hoo!",
    "I know you’re in there.",
    "Was that a vase?",
    "I shall write a letter.",
    "I shall write a letter.",
  ] {
    wait(15s)
    expect tab.texts(css(".commentary")) == ["Ding-dong! “{call}”"]
  }
}

test "the impresario was promised more than a soloist, and has no visitor after him" {
  set_time_limit(120s)
  tab = set_off(visitor: "The impresario")
  tab.set_frame_rate(20)
  hold(tab, "up", 34s)
  expect tab.is_visible("The Soloist") and tab.has_text(css(".tally"), "1 of 10 aboard")
  expect text(tab, "blockquote") == "“I was promised ten. And do you live here alone?”"
  expect tab.texts(css("button")) == ["Once more", "Back upstairs"]
}

test "the postie misses a tenth acrobat on an ordinary walk, but not on a busy day" {
  set_time_limit(120s)
  is_busy = each(false, true)
  tab = open_tab("/")
  var expert = if is_busy { begin_day(tab, 24) } else { begin_walk(tab, :postie) }
  expert.walk_on()
  expert.answer_in(:haystack)
  follow(tab, edit expert)
  expect tab.is_visible("Left behind: Tiny in the rehearsal room.")
  if is_busy {
    expect text(tab, "blockquote")
      == "“I only need one of you to sign. Is there a needle in there?”"
    expect tab.texts(css(".demands li"))
      == ["Met: Seven or more aboard", "Met: Answered in time", "Met: Posed as the Haystack"]
  } else {
    expect text(tab, "blockquote") == "“The label says ten of you. Is there a needle in there?”"
    expect tab.texts(css(".stars li"))
      == ["Won: Seven or more aboard", "Missed: All ten aboard", "Won: Answered in time"]
  }
}

test "a caller speaks of lateness before too few aboard, and of too few before the pose" {
  set_time_limit(120s)
  (delay, met, first_words) = each(
    (0s, "Met: Answered in time", "The label says ten of you."),
    (50s, "", "I’d already filled in the card."),
  )
  tab = open_tab("/")
  _ = begin_day(tab, 8)
  wait(delay)
  hold(tab, "up", 17s)
  expect tab.is_visible("The Garden Hedge") and tab.has_text(css(".tally"), "4 of 10 aboard")
  expect tab.count(css(".demands li")) == 3 and text(tab, ".earned") == met
  expect text(tab, "blockquote") == "“{first_words} You could do with a trim.”"
}
