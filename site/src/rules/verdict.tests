import ./acrobats { Acrobat }
import ./loads { after }

test "a shape is named for how it looks" {
  expect shape_of(after([])) == :great_pyramid
  expect shape_of(after([:lose(:pip)])) == :haystack
  expect shape_of(after([:crouch])) == :haystack
  expect shape_of(after([:crouch, :crouch])) == :hedge
  expect shape_of(after([:stack_higher])) == :chimney
  expect shape_of(after([:lean(:left), :lean(:left)])) == :leaning_tower
  expect shape_of(after([:crouch, :crouch, :lean(:left)])) == :landslide
  expect shape_of(Pyramid.stacked(Acrobat.all[..6], 3)) == :small_pyramid
  expect shape_of(Pyramid.stacked([:pip, :remy], 1)) == :queue
  expect shape_of(Pyramid.stacked([:pip], 1)) == :soloist
}

test "each star has its own limit" {
  expect Score { aboard: 10, ms: 60_999 }.stars(:postie) == 3
  expect Score { aboard: 10, ms: 61_000 }.stars(:postie) == 2
  expect Score { aboard: 10, ms: 61_000 }.stars(:neighbor) == 3
  expect Score { aboard: 7, ms: 61_000 }.stars(:postie) == 1
  expect Score { aboard: 6, ms: 61_000 }.stars(:postie) == 0
}
