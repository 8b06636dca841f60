expect Layer { dip: 0, direction: 123 }.pole() == Pole { north: 0, east: 0, down: million }
expect Layer { dip: 30, direction: 90 }.pole() == Pole { north: 0, east: -500_000, down: 866_025 }
expect Layer { dip: 90, direction: 180 }.pole() == Pole { north: -million, east: 0, down: 0 }
expect turn(350, 20) == 10 and turn(10, -20) == 350

test "every pole is within three millionths of the textbook's" {
  for dip in 0..=90 {
    for direction in 0..(if dip == 90 { 180 } else { 360 }) {
      pole = Layer { dip, direction }.pole()
      trend = F64(direction + 180).to_radians()
      plunge = F64(90 - dip).to_radians()
      expect F64(pole.north).is_near(1e6 * plunge.cos() * trend.cos(), 3.0)
      expect F64(pole.east).is_near(1e6 * plunge.cos() * trend.sin(), 3.0)
      expect F64(pole.down).is_near(1e6 * plunge.sin(), 3.0)
    }
  }
}
