fn hold(edit gait: Gait, controls: Controls, ms: Int, step: Int = 10) {
  for _ in 0..ms / step { gait.advance(controls, F64(step) / 1000.0) }
}

test "a two-second walk goes about as far on a slow screen as on a fast one" {
  var gait = Gait(0.0)
  hold(edit gait, Controls { stride: 1 }, 2000, step: each(4, 16, 50))
  expect 425.0 < gait.distance < 440.0 and gait.stance.x == 0.0
}

test "steering leaves the top behind, and then the sway dies away" {
  var gait = Gait(0.0)
  hold(edit gait, Controls { steer: 1 }, 200)
  expect gait.stance.x > 10.0 and gait.stance.sway < -0.3
  hold(edit gait, Controls {}, 3000)
  expect gait.stance.sway.abs() < 0.01
}

test "a lean holds the sway to that side" {
  var gait = Gait(0.0)
  hold(edit gait, Controls { lean: :left }, 3000, step: each(4, 50))
  expect gait.stance.sway.is_near(-1.0, 0.01) and gait.stance.x == 0.0
}

test "a stop is only quick from a walk, so two need a run-up between them" {
  var gait = Gait(0.0)
  expect not gait.stop_short()
  hold(edit gait, Controls { stride: 1 }, 200)
  expect gait.stop_short()
  stopped_at = gait.distance
  hold(edit gait, Controls { stride: 1 }, 200)
  expect gait.distance == stopped_at and not gait.stop_short()
  hold(edit gait, Controls { stride: 1 }, 200)
  expect gait.stop_short()
}

test "backing up and steering left mirror walking on and steering right" {
  var one_way = Gait(0.0), other_way = Gait(0.0)
  hold(edit one_way, Controls { stride: 1, steer: 1, lean: :right }, 1000)
  hold(edit other_way, Controls { stride: -1, steer: -1, lean: :left }, 1000)
  expect 195.0 < one_way.distance < 205.0 and 118.0 < one_way.stance.x < 125.0
  expect other_way.distance == -one_way.distance
  expect other_way.stance == Stance { x: -one_way.stance.x, sway: -one_way.stance.sway }
}

test "a stop is quick whichever way they're moving, and halts them on the spot" {
  var gait = Gait(0.0)
  hold(edit gait, each(Controls { stride: -1 }, Controls { steer: 1 }, Controls { steer: -1 }), 200)
  expect gait.stop_short()
  stopped_at = (gait.distance, gait.stance.x)
  hold(edit gait, Controls {}, 1000)
  expect (gait.distance, gait.stance.x) == stopped_at
}

test "a shuffle is too slow for a quick stop" {
  var gait = Gait(0.0)
  hold(edit gait, Controls { stride: 1 }, 60)
  expect not gait.stop_short()
  hold(edit gait, Controls { stride: 1 }, 20)
  expect gait.stop_short()
}

test "the sway stays within bounds, however the player rocks it and however slow the screen" {
  (step, period) = (each(1, 16, 50), each(100, 200, 400, 800))
  var gait = Gait(0.0)
  for _ in 0..12 {
    for side in Side.all {
      for _ in 0..period / step {
        gait.advance(Controls { steer: -side.sign, lean: side }, F64(step) / 1000.0)
        expect gait.stance.sway.abs() < 6.0
      }
    }
  }
}
