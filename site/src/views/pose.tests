import ../rules/song { forecast }

// Pip swims in bars 1 and 2, rests in bars 3 and 4, and jumps again.
fn pose_at(step: F64) -> Pose {
  pip = Duckling { name: :pip, swim_bars: 2, rest_bars: 2 }
  of(forecast([pip]), pip, 0, 1, step)
}

test "a swimmer is on the water, and the others are in the hollow" {
  expect pose_at(each(16.0, 30.0, 45.0, 80.0)).y > 300.0
  expect pose_at(each(0.0, 12.0, 48.0, 76.0)).y == perch_y
}

test "a duckling goes all the way round without vanishing from one place to another" {
  var last = pose_at(11.0)
  for tenth in 111..850 {
    next = pose_at(F64(tenth) / 10.0)
    expect (next.x - last.x).hypot(next.y - last.y) < 15.0
    last = next
  }
}

test "the last bar of the day can be drawn" {
  expect pose_at(F64((last_bar + 1) * steps) - 0.01).activity == :waking
}

test "at the end of a loop, a duckling only sets off for where the first bar has it" {
  (first, last, activity) = each(
    (1, 2, Activity.swimming),
    (1, 4, Activity.falling),
    (1, 3, Activity.falling),
    (2, 4, Activity.waking),
    (3, 6, Activity.flying),
  )

  pip = Duckling { name: :pip, swim_bars: 2, rest_bars: 2 }
  moment = F64((last + 1) * steps) - 1.0
  expect of(forecast([pip]), pip, 0, 1, moment, Stretch { first, last }).activity == activity
}
