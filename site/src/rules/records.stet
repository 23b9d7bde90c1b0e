// The player's best answer to each visitor, and their busiest day.
import json { Json }
import ./caller { DayNumber }
import ./verdict { Score }
import ./visitors { Visitor }

pub data Records { postie: Score? = none, neighbor: Score? = none, impresario: Score? = none }
Records is Json

pub fn Records.best(self, visitor: Visitor) -> Score? {
  match visitor {
    :postie => @postie
    :neighbor => @neighbor
    :impresario => @impresario
  }
}

// More stars are better, then more aboard, and then less time.
fn rank(score: Score, visitor: Visitor) -> (Int, Int, Int) {
  (-score.stars(visitor), 10 - score.aboard, score.ms)
}

pub fn Records.is_beaten_by(self, score: Score, visitor: Visitor) -> Bool {
  best = @best(visitor) else return true
  rank(score, visitor) < rank(best, visitor)
}

pub fn Records.enter(edit self, score: Score, visitor: Visitor) {
  claim every other: Visitor { other == visitor or @best(other) == (old self).best(other) }

  // A bad walk never costs the player a star that they had.
  claim if (old self).best(visitor) is some(before) {
    @best(visitor) is some(after) and after.stars(visitor) >= before.stars(visitor)
  }

  // The record is then this walk or the earlier one, and has at least this walk's stars.
  claim @best(visitor) == score or @best(visitor) == (old self).best(visitor)
  claim @best(visitor) is some(after) and after.stars(visitor) >= score.stars(visitor)

  if not @is_beaten_by(score, visitor) { return }
  match visitor {
    :postie => @postie = score
    :neighbor => @neighbor = score
    :impresario => @impresario = score
  }
}

pub data Tally { day: DayNumber, pleased: Int } where pleased >= 1
Tally is Json

pub data DayRecord { best: Tally? = none }
DayRecord is Json

pub fn DayRecord.pleased(self) -> Int { @best?.pleased else 0 }

pub fn DayRecord.enter(edit self, day: DayNumber, pleased: Int) {
  claim @pleased() == max(old @pleased(), pleased)

  // It names this day only if it did better, so a tie keeps the older.
  claim if pleased > old @pleased() { @best?.day == day } else { identical(self, old self) }

  if pleased > @pleased() { @best = Tally { day, pleased } }
}

test "a record falls to more stars, then to more aboard, and then to less time" {
  held = Score { aboard: 8, ms: 50_000 }
  records = Records { postie: held }
  expect records.is_beaten_by(Score { aboard: 9, ms: 59_000 }, :postie)
  expect records.is_beaten_by(Score { aboard: 8, ms: 49_999 }, :postie)
  expect not records.is_beaten_by(Score { aboard: 9, ms: 61_000 }, :postie)
  expect not records.is_beaten_by(Score { aboard: 7, ms: 20_000 }, :postie)
  expect not records.is_beaten_by(held, :postie) and records.is_beaten_by(held, :neighbor)
}
