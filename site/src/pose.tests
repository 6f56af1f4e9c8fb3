import ./levels { levels }

test "the snake's curve passes through the middle of each segment's spot" {
  desert = levels[each(0..levels.size)].start()
  joints = at_rest(desert).joints
  for i, spot in desert.snake.segments {
    expect on_curve(joints, F64(i)).at.distance_to(center_of(spot)) < 0.000001
  }
}
