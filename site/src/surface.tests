test "a stall now and then costs no sharpness" {
  var budget = Budget {}
  for frame in 0..600 {
    budget.note_frame(if frame % 10 == 0 { 0.5 } else { 0.016 })
  }

  expect budget.pixels == most_pixels
}

test "a device gets fewer pixels for as long as it's slow" {
  var budget = Budget {}
  for _ in 0..600 { budget.note_frame(0.06) }
  expect budget.pixels == fewest_pixels
  for _ in 0..1_500 { budget.note_frame(0.016) }
  expect budget.pixels == most_pixels
}
