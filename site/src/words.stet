// How the game puts things into words.
import ./rules/acrobats { Acrobat }
import ./rules/day { pose_asked }
import ./rules/house { Room }
import ./rules/leeway { Leeway }
import ./rules/news { stories }
import ./rules/verdict { Demand, Score, Shape }
import ./rules/visitors { Visitor }
import ./rules/walk { Event, Fall, Walk, ring_interval_ms }

pub const opening: Text = "Anyone marked ✕ won’t fit through."

pub fn clock(ms: Int) -> Text { "{ms / 60_000}:{(ms / 1000 % 60).zero_pad(2)}" }

expect clock(59_999) == "0:59" and clock(61_000) == "1:01"

pub fn names(acrobats: [Acrobat]) -> Text {
  last = acrobats.last() else return "Nobody"
  if acrobats.size == 1 { return last.title }
  "{acrobats[..acrobats.size - 1].map(one => one.title).join(", ")} and {last.title}"
}

expect names([:pip]) == "Pip" and names([:olga, :kofi, :pip]) == "Olga, Kofi and Pip"

// A shape's title, for the middle of a sentence.
pub fn the(shape: Shape) -> Text { shape.title.replace("The ", "the ") }

pub fn sitting_out(acrobats: [Acrobat]) -> Text { "Sitting out: {names(acrobats)}." }

fn calls(visitor: Visitor) -> List<Text> {
  match visitor {
    :postie => [
      "Parcel!",
      "It needs a signature!",
      "I can hear you creaking!",
      "I’m writing a card…",
    ]
    :neighbor => [
      "Yoo-hoo!",
      "I know you’re in there.",
      "Was that a vase?",
      "I shall write a letter.",
    ]
    :impresario => [
      "Is this the house?",
      "I have a train at six.",
      "The jugglers were quicker.",
      "Hmph.",
    ]
  }
}

// What the visitor calls through the door. Once they've run out of things to say, they repeat the
// last.
fn call(walk: Walk) -> Text {
  lines = calls(walk.visitor)
  lines[(walk.elapsed_ms / ring_interval_ms - 1).clamp(0, lines.size - 1)]
}

pub fn remark(event: Event, walk: Walk) -> Text? {
  match event {
    :too_slow => "Get walking first, and then stop short."
    :nothing_to_take_back => "No lean to take back."
    :bumped => "Oof! That’s the wall. Steer to the doorway."
    :cleared => "Hup! Nobody touched the sides."
    :rang => "Ding-dong! “{call(walk)}”"
    :climbed | :crouched | :stacked | :fell(_, _) | :arrived => none
  }
}

// A sentence for each recent fall, from the oldest.
pub fn news(walk: Walk) -> List<Text> {
  stories(walk.falls, walk.elapsed_ms).map(story => {
    match story.mishap {
      :knocked_off => "{names(story.fallers)} didn’t fit."
      :gave_way => "{names(story.fallers)} gave way."
    }
  })
}

table room_hint(room: Room, rows: Int, aboard: Int) -> Str {
  :studio       | _ | _  => "The arch suits a tidy pyramid, four rows high."
  :attic        | _ | _  => "Mind the beam. Crouch to spread the rows."
  :linen_room   | 6 | _  => "Too tall! Crouch to five rows."
  :linen_room   | 5 | _  => "Too wide! Five tidy rows would fit."
  :linen_room   | _ | _  => "Too wide! Get walking, then stop short to stack higher."
  :landing      | _ | _  => "Four rows high, then lean right to get round the lamp."
  :stairs       | _ | _  => "Four rows high, then lean left, out over the banister."
  :library      | _ | _  => "A very low arch. Crouch until there are just two rows."
  :conservatory | _ | _  => "The moon gate suits a tidy pyramid, four rows high."
  :dining_room  | _ | _  => "Three rows high, then lean right, clear of the chandelier."
  :gallery      | _ | _  => "Six rows high fits between the urns. It won’t hold long!"
  :music_room   | _ | 10 => "Five rows high, then lean far right, out over the piano."
  :music_room   | _ | _  => "Keep the bottom row left of the piano."
  :hall         | _ | _  => "Strike a pose, and walk up to the door."
}

// What to do in this room, when steering won't help. A busy day leaves that to the player.
fn hint(walk: Walk) -> Str {
  if pose_asked(walk) is some(pose) {
    return if walk.room() == :hall { pose.recipe } else { "Find a shape that fits." }
  }

  room_hint(walk.room(), walk.pyramid.height(), walk.pyramid.places.size)
}

// `leeway` is that of the walk's shape and its next doorway, if there's one to fit.
pub fn advice(walk: Walk, leeway: Leeway?) -> Str {
  steering = leeway else return hint(walk)
  match steering.advice(walk.gait.stance) {
    :walk_on => "That fits. Walk on!"
    :hold_steady => "That shape fits. Hold steady."
    :steer(:left) => "That shape fits. Steer left."
    :steer(:right) => "That shape fits. Steer right."
    :reshape => hint(walk)
  }
}

pub fn warning(walk: Walk) -> Text? {
  trembling = walk.pyramid.aboard().filter(one => walk.strain.is_trembling(one))
  if trembling.is_empty() { return none }
  "{names(trembling)} {if trembling.size == 1 { "is" } else { "are" }} trembling! Crouch to share the load."
}

// They speak of the first thing that's amiss: the time, then who is missing, and then the pose.
pub fn greeting(visitor: Visitor, missed: [Demand]) -> Text {
  if missed is [:pose(shape)] { return "I asked for {the(shape)}." }
  is_enough = not missed.any(demand => demand is :crowd | :everyone)
  first_words(visitor, is_enough, missed.any(demand => demand is :punctual(_)))
}

pub fn demand(demand: Demand) -> Text {
  match demand {
    :crowd => "Seven or more aboard"
    :everyone => "All ten aboard"
    :punctual(_) => "Answered in time"
    :pose(shape) => "Posed as {the(shape)}"
  }
}

table first_words(visitor: Visitor, is_enough: Bool, is_late: Bool) -> Str {
  :postie     | _     | true  => "I’d already filled in the card."
  :postie     | true  | false => "I only need one of you to sign."
  :postie     | false | false => "The label says ten of you."
  :neighbor   | _     | true  => "I have aged on this step."
  :neighbor   | true  | false => "I came to complain, and I’ve forgotten what about."
  :neighbor   | false | false => "So that’s what the thumping was."
  :impresario | _     | true  => "You have made me miss my train."
  :impresario | true  | false => "You open on Saturday!"
  :impresario | false | false => "I was promised ten."
}

pub table review(shape: Shape) -> Str {
  :soloist       => "And do you live here alone?"
  :queue         => "Is this the line for something?"
  :landslide     => "Should I be standing here?"
  :leaning_tower => "I saw one like it in Pisa."
  :great_pyramid => "The pharaohs needed twenty years for that."
  :small_pyramid => "It’s smaller than on the postcards."
  :hedge         => "You could do with a trim."
  :chimney       => "Which floor should I speak to?"
  :haystack      => "Is there a needle in there?"
}

// Says who was lost in each room, in the order of the walk.
pub fn left_behind(falls: [Fall]) -> Text {
  var by_room = Map<Room, List<Acrobat>>()
  for fall in falls { by_room.get_or_insert(fall.room, []).push(fall.acrobat) }

  parts = by_room.map((room, lost) => {
    "{names(lost)} {if room is :stairs | :landing { "on" } else { "in" }} {room.title.lower_ascii()}"
  })

  "Left behind: {parts.join("; ")}."
}

test "a visitor's first words depend on whether the troupe is late, and then on whether it's whole" {
  visitor = each(Visitor.all)
  limit = visitor.patience_seconds * 1000 + 999
  (aboard, ms) = (each(9, 10), each(limit, limit + 1))
  missed = visitor.demands().filter(one => not one.is_met_by(Score { aboard, ms }, none))
  expect greeting(visitor, missed) == first_words(visitor, aboard == 10, ms > limit)
}
