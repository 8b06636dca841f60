test "looking north, east is to the right, and what's far off or high up is above" {
  camera = Camera { heading: 0.0 }
  expect camera.see(toward(90.0, 0.0)).x > 0.0
  expect camera.see(toward(0.0, 0.0)).y < 0.0 and camera.see(toward(0.0, -90.0)).y < 0.0
}
