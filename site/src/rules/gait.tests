fn hold(edit gait: Gait, controls: Controls, ms: Int, step: Int = 10) {
  for _ in 0..ms / step { gait.advance(controls, F64(step) / 1000.0) }
}

test "a two-second walk goes about as far on a slow screen as on a fast one" {
  var gait = Gait(0.0)
  hold(edit gait, Controls { stride: 1 }, 2000, step: each(4, 16, 50))
  expect 425.0 < gait.distance < 440.0 and gait.stance.x == 0.0
}

test "steering leaves the top behind, and then the sway dies away" {
  var gait = Gait(0.0)
  hold(edit gait, Controls { steer: 1 }, 200)
  expect gait.stance.x > 10.0 and gait.stance.sway < -0.3
  hold(edit gait, Controls {}, 3000)
  expect gait.stance.sway.abs() < 0.01
}

test "a lean holds the sway to that side" {
  var gait = Gait(0.0)
  hold(edit gait, Controls { lean: :left }, 3000, step: each(4, 50))
  expect gait.stance.sway.is_near(-1.0, 0.01) and gait.stance.x == 0.0
}

test "a stop is only quick from a walk, so two need a run-up between them" {
  var gait = Gait(0.0)
  expect not gait.stop_short()
  hold(edit gait, Controls { stride: 1 }, 200)
  expect gait.stop_short()
  stopped_at = gait.distance
  hold(edit gait, Controls { stride: 1 }, 200)
  expect gait.distance == stopped_at and not gait.stop_short()
  hold(edit gait, Controls { stride: 1 }, 200)
  expect gait.stop_short()
}
