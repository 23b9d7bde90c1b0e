// Who is trembling under too much weight, and when they give way.
import ./acrobats { Acrobat }
import ./loads { Load }

// How long someone trembles before they give way.
pub const endurance_ms = 4000

// The time that one step of the game covers. A longer gap between frames counts as the longest.
pub const longest_step_ms = 50
pub type Step = Int where 1 <= it <= longest_step_ms

pub type Strain { trembled: Map<Acrobat, Int> = Map() }
  claim every _, ms in @trembled { ms > 0 }

pub fn Strain.new() -> Strain { Strain {} }

// How long this acrobat has been trembling without a break.
pub fn Strain.trembled_ms(self, acrobat: Acrobat) -> Int { @trembled.get(acrobat) else 0 }

pub fn Strain.is_trembling(self, acrobat: Acrobat) -> Bool { @trembled_ms(acrobat) > 0 }

pub spec fn is_overloaded(loads: [Load], acrobat: Acrobat) -> Bool {
  any load in loads {
    load.acrobat == acrobat and load.kilos - acrobat.kilos > acrobat.strength
  }
}

// Bears these loads for one step, and returns those who give way.
pub fn Strain.bear(edit self, loads: [Load], step: Step) -> List<Acrobat> {
  proved require every load in loads { load.kilos >= 0 }
  proved require every one: Acrobat { @trembled_ms(one) + step <= Int.max_value() }
  claim never panics

  // Everyone who's overloaded trembles, and a moment's relief is enough to recover.
  claim every one: Acrobat {
    @trembled_ms(one) == if is_overloaded(loads, one) { old @trembled_ms(one) + step } else { 0 }
  }

  // They give way once they've trembled for the whole time, and never before.
  claim every one: Acrobat {
    result.has(one) == (is_overloaded(loads, one) and old @trembled_ms(one) >= endurance_ms)
  }

  claim result.all_distinct(one => one)

  overloaded =
    Acrobat.all.filter(one => loads.any(load => load.acrobat == one and load.is_too_much()))
  prove overloaded.all_distinct(one => one)
  spent = overloaded.filter(one => @trembled_ms(one) >= endurance_ms)
  @trembled = Map.of(overloaded, one => (one, @trembled_ms(one) + step))
  spent
}
