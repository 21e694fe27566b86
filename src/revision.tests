import ./helpers { drawn, point, ring }

// Reads a text back against a triangle whose tip has moved from (10, 2), and that has a new point.
fn is_accepted(text: Str, tip_y: Int = 3) -> Bool {
  sides = [
    Side { start: point(0, 0), added: ring("8 0") },
    Side { start: point(20, 0), added: [] },
    Side { start: point(10, tip_y), added: [] },
  ]

  reads_back(text, drawn(2, "0 0 !, 20 0, 10 2"), sides)
}

expect is_accepted("trust: 2\n0 0 verified\n8 0\n20 0\n10 3")

test "the read-back notices a changed point, trust or mark" {
  expect not is_accepted(
    each(
      "trust: 2\n0 0 verified\n8 0\n20 0\n10 2",
      "trust: 2\n0 0 verified\n20 0\n10 3",
      "trust: 1\n0 0 verified\n8 0\n20 0\n10 3",
      "trust: 2\n0 0\n8 0\n20 0\n10 3",
      "trust: 2\n0 0\n8 0 verified\n20 0\n10 3",
      "trust: 2\n0 0 verified\n8 0 verified\n20 0\n10 3",
    )
  )
}

test "the read-back notices an outline that's flat or inside out" {
  tip_y = each(0, -3)
  expect not is_accepted("trust: 2\n0 0 verified\n8 0\n20 0\n10 {tip_y}", tip_y)
}
