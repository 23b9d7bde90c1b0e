// Which falls are still news.
import ./acrobats { Acrobat }
import ./walk { Fall, Mishap }

const news_ms = 2800

// Those who fell at one moment, and for one reason.
pub data Story { fallers: List<Acrobat>, mishap: Mishap, at_ms: Int }

spec fn tells_of(story: Story, fall: Fall) -> Bool {
  story.fallers.has(fall.acrobat) and story.mishap == fall.mishap and story.at_ms == fall.at_ms
}

// The news at this time on the walk's clock, in the order in which the falls are given.
pub fn stories(falls: [Fall], now_ms: Int) -> List<Story> {
  // Each fall is told for 2.8 seconds, whatever else has happened.
  claim every fall in falls {
    (now_ms - fall.at_ms < 2800) == any story in result { tells_of(story, fall) }
  }

  // Nobody is said to have fallen who didn't, or for the wrong reason.
  claim every story in result {
    not story.fallers.is_empty() and every one in story.fallers {
      any fall in falls { fall.acrobat == one and tells_of(story, fall) }
    }
  }

  recent = falls.filter(fall => now_ms - fall.at_ms < news_ms)
  groups = recent.group_by(fall => (fall.mishap, fall.at_ms))
  prove every cause, together in groups {
    every fall in together {
      any other in falls {
        identical(other, fall) and (other.mishap, other.at_ms) == cause
      }
    }
  }

  groups.map((cause, together) => {
    Story { fallers: together.map(fall => fall.acrobat), mishap: cause.0, at_ms: cause.1 }
  })
}
