import ./acrobats { Acrobat }
import ./changes { Change, after }

test "a shape is named for how it looks" {
  expect shape_of(after([])) == :great_pyramid
  expect shape_of(after([:lose(:pip)])) == :haystack
  expect shape_of(after([:crouch])) == :haystack
  expect shape_of(after([:crouch, :crouch])) == :hedge
  expect shape_of(after([:stack_higher])) == :chimney
  expect shape_of(after([:lean(:left), :lean(:left)])) == :leaning_tower
  expect shape_of(after([:crouch, :crouch, :lean(:left)])) == :landslide
  expect shape_of(Pyramid.stacked(Acrobat.all[..6], 3)) == :small_pyramid
  expect shape_of(Pyramid.stacked([:pip, :remy], 1)) == :queue
  expect shape_of(Pyramid.stacked([:pip], 1)) == :soloist
}

test "each star has its own limit" {
  expect Score { aboard: 10, ms: 60_999 }.stars(:postie) == 3
  expect Score { aboard: 10, ms: 61_000 }.stars(:postie) == 2
  expect Score { aboard: 10, ms: 61_000 }.stars(:neighbor) == 3
  expect Score { aboard: 7, ms: 61_000 }.stars(:postie) == 1
  expect Score { aboard: 6, ms: 61_000 }.stars(:postie) == 0
}

test "a shape is named rightly when it leans either way, and at the edges of each name" {
  lean = Change.lean(each(:left, :right))
  expect shape_of(after([lean, lean])) == :leaning_tower

  // Two beats to the right leave the upper rows just half a place over, which isn't yet lopsided.
  right = Change.lean(:right)
  expect shape_of(after([:crouch, right, right])) == :haystack
  expect shape_of(after([:crouch, right, right, right])) == :landslide

  expect shape_of(after([:stack_higher, :stack_higher])) == :chimney
  expect shape_of(Pyramid.stacked(Acrobat.all[..3], 2)) == :small_pyramid
  expect shape_of(Pyramid.stacked(Acrobat.all[..2], 2)) == :hedge

  // Six in three rows have the number for a triangle, but one is on a single shoulder.
  expect shape_of(after([:lose(:tiny), :lose(:sven), :lose(:pip), :lose(:magda)])) == :haystack
}

fn met(visitor: Visitor, score: Score) -> List<Demand> {
  visitor.demands().filter(demand => demand.is_met_by(score, none))
}

test "nine aboard aren't everyone, and each visitor has their own patience" {
  (visitor, ms) =
    each((Visitor.postie, 60_999), (Visitor.neighbor, 75_999), (Visitor.impresario, 90_999))
  expect met(visitor, Score { aboard: 9, ms }) == [:crowd, :punctual(ms / 1000)]
  expect met(visitor, Score { aboard: 10, ms: ms + 1 }) == [:crowd, :everyone]
}
