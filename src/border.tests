import ./helpers { drawn, locked, point, ring, segment }
import ./testing/plain_geometry { is_plainly_simple, signed_area }

fn square() -> Border { Border(drawn(1, "0 0 !, 20 0, 20 20, 0 20"), 5) }

test "a corner may move as far as the tolerance, and no farther in two steps" {
  var border = square()
  expect border.refusal(:move(point(20, 0), point(24, 4))) == :too_far
  border.apply(:move(point(20, 0), point(23, 4)))
  expect border.apply(:move(point(23, 4), point(24, 4))) fails :too_far
  expect border.points() == ring("0 0, 23 4, 20 20, 0 20")
}

test "a verified corner doesn't move" {
  expect square().refusal(:move(point(0, 0), point(1, 0))) == :verified
}

test "a locked border takes no edit" {
  var border = Border(locked(1, "0 0, 20 0, 20 20, 0 20"), 5)
  expect border.apply(:move(point(20, 0), point(21, 0))) fails :locked
  expect border.apply(:insert(segment(20, 0, 20, 20), point(20, 10))) fails :locked
}

test "added points keep the order of the file, and stay near the drawn edge" {
  var border = Border(drawn(1, "0 20, 20 20, 20 0, 0 0"), 5)
  border.apply(:insert(segment(20, 0, 20, 20), point(25, 10)))
  border.apply(:insert(segment(20, 0, 25, 10), point(24, 5)))
  expect border.refusal(:insert(segment(25, 10, 20, 20), point(26, 12))) == :too_far
  expect border.points() == ring("0 20, 20 20, 25 10, 24 5, 20 0, 0 0")
}

test "an edit can't flatten an outline, turn it over or join two corners" {
  thin = Border(drawn(1, "0 0, 20 0, 10 2"), 30)
  expect thin.refusal(:move(point(10, 2), each(point(10, 0), point(10, -1), point(0, 0))))
    == :collapses
}

test "an edit can't make an outline cross or touch itself" {
  notched = Border(drawn(1, "0 0, 20 0, 20 20, 10 2, 0 20"), 5)
  expect notched.refusal(:move(point(10, 2), point(10, each(0, -1)))) == :crosses_itself
  expect notched.refusal(:insert(segment(0, 0, 20, 0), point(10, each(2, 3)))) == :crosses_itself
}

type Small = Int where 0 <= it <= 6
type Step { place: u8, is_move: Bool, x: Small, y: Small }

test "an edit is made just when the whole outline stays sound" (
  is_clockwise: Bool,
  steps: List<Step>,
) {
  text = if is_clockwise { "1 1, 1 5, 5 5, 5 1" } else { "1 1, 5 1, 5 5, 1 5" }
  var border = Border(drawn(1, text), 10), model = ring(text)
  for step in steps {
    (index, target) = (Int(step.place) % model.size, point(step.x, step.y))
    if step.is_move and model[index] == target { continue }

    edge = Segment { from: model[index], to: model[(index + 1) % model.size] }
    var next = copy model
    if step.is_move { next[index] = target } else { next.insert(index + 1, target) }

    change: Edit = if step.is_move {
      :move(model[index], target)
    } else {
      :insert(if is_clockwise { edge.reversed() } else { edge }, target)
    }

    is_sound = is_plainly_simple(next) and signed_area(next).sign() == signed_area(model).sign()
    expect (border.refusal(change) is none) == is_sound
    if is_sound {
      border.apply(change)
      model = next
    }

    expect border.points() == model
  }
}
