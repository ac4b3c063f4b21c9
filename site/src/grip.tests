import ./samples { heavy_plan }

// The cherry is at (-30, 45), the tip of its stem at (-30, 67), and a cork at (-30, 10).
test "a press takes the nearest thing, if there's one within reach" {
  presses: List<(i8, i8)> = [(-30, 59), (-30, 61), (-30, 28), (-30, 27), (35, 40), (33, 40)]
  expect presses.map(it => grip_at(heavy_plan.design, Point(it.0, it.1))?.handle)
    == [some(Handle.cherry), some(:stem), some(:cherry), some(:inset(2)), some(:inset(0)), none]
}
