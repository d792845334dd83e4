const usual = Pace { frame_rate: 24, reading_speed: 15 }

expect usual.frames_to_read(0) == 24
expect usual.frames_to_read(60) == 5 * 24
expect usual.frames_within(1.99s) == 47
expect usual.frames_to_cover(2s) == 48
expect usual.frames_to_cover(2s + 1us) == 49
expect usual.time_for(49) == 2.1s
expect share_out(10, [1, 1, 1]) == [3, 3, 4]
expect share_out(30, [50, 100]) == [10, 20]

test "the camera goes faster across a wider gap" {
  speeds = List.filled_by(100, powers => F64(powers) / F64(usual.frames_to_zoom(10.0.powi(powers))))
  expect speeds.first_items(20).is_sorted() and speeds[99] > 15.0 * speeds[1]
}

test "the time given for some frames is enough for them" (pace: Pace, frames: u32) {
  expect pace.frames_within(pace.time_for(frames)) >= frames
}
