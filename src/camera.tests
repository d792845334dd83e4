test "equal fractions of a move zoom by equal factors, around a point that stays still" {
  (near, far) = (View { left: -1.0, width: 4.0 }, View { left: -1000.0, width: 4000.0 })
  for step in 0..=3 {
    view = near.toward(far, F64(step) / 3.0)
    expect view.width.is_near(4.0 * 10.0.powi(step), 1e-9)
    expect view.screen_x(0.0).is_near(320.0, 1e-9)
  }
}

test "between views of the same width, the camera pans" {
  expect View { left: 0.0, width: 4.0 }.toward(View { left: 2.0, width: 4.0 }, 0.25)
    == View { left: 0.5, width: 4.0 }
}
