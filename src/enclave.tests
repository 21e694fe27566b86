import ./helpers { drawn }

// A square with a notch in its top, whose tip is at (50, 50).
const notched = "0 0, 100 0, 100 100, 60 100, 50 50, 40 100, 0 100"

fn is_enclave(shape: Str) -> Bool {
  lies_within(Border(drawn(1, shape), 0), Border(drawn(1, notched), 0))
}

test "an enclave may touch the border around it, or run along it" {
  expect is_enclave("10 10, 90 10, 50 40")
  expect is_enclave("0 50, 50 0, 100 50")
  expect is_enclave("0 0, 0 30, 30 0")
  expect is_enclave(notched)
}

test "a district with any part outside isn't an enclave, even if all its corners are in" {
  expect not is_enclave("10 90, 90 90, 50 10")
  expect not is_enclave("40 100, 50 50, 60 100")
  expect not is_enclave("45 75, 50 10, 55 75")
  expect not is_enclave("0 0, 100 0, 100 100, 0 100")
  expect not is_enclave("200 0, 300 0, 300 100")
  expect not is_enclave("-10 -10, 300 -10, -10 300")
}
