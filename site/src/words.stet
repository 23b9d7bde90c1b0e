// How the game puts things into words.
import ./rules/acrobats { Acrobat }
import ./rules/visitors { Visitor }
import ./rules/walk { Event, Walk, ring_interval_ms }

pub fn clock(ms: Int) -> Text { "{ms / 60_000}:{(ms / 1000 % 60).zero_pad(2)}" }

expect clock(59_999) == "0:59" and clock(61_000) == "1:01"

pub fn names(acrobats: [Acrobat]) -> Text {
  last = acrobats.last() else return "Nobody"
  if acrobats.size == 1 { return last.title }
  "{acrobats[..acrobats.size - 1].map(one => one.title).join(", ")} and {last.title}"
}

expect names([:pip]) == "Pip" and names([:olga, :kofi, :pip]) == "Olga, Kofi and Pip"

fn calls(visitor: Visitor) -> List<Text> {
  match visitor {
    :postie => [
      "Parcel!",
      "It needs a signature!",
      "I can hear you creaking!",
      "I’m writing a card…",
    ]
    :neighbor => [
      "Yoo-hoo!",
      "I know you’re in there.",
      "Was that a vase?",
      "I shall write a letter.",
    ]
    :impresario => [
      "Is this the house?",
      "I have a train at six.",
      "The jugglers were quicker.",
      "Hmph.",
    ]
  }
}

// What the visitor calls through the door. Once they've run out of things to say, they repeat the
// last.
fn call(walk: Walk) -> Text {
  lines = calls(walk.visitor)
  lines[(walk.elapsed_ms / ring_interval_ms - 1).clamp(0, lines.size - 1)]
}

pub fn remark(event: Event, walk: Walk) -> Text? {
  match event {
    :too_slow => "Get walking first, and then stop short."
    :bumped => "Oof! That’s the wall. Steer to the doorway."
    :cleared => "Hup! Nobody touched the sides."
    :fell(fallers, :knocked_off) => "{names(fallers)} didn’t fit."
    :fell(fallers, :gave_way) => "{names(fallers)} gave way."
    :rang => "Ding-dong! “{call(walk)}”"
    :climbed | :crouched | :stacked | :arrived => none
  }
}

pub fn warning(walk: Walk) -> Text? {
  trembling = walk.pyramid.aboard().filter(one => walk.strain.is_trembling(one))
  if trembling.is_empty() { return none }
  "{names(trembling)} {if trembling.size == 1 { "is" } else { "are" }} trembling! Crouch to share the load."
}
