import ./helpers { small_app }

fn after(actions: [Action]) -> App {
  var state = small_app()
  for action in actions { state.act(action) }
  state
}

fn cursor_after(actions: [Action]) -> (Size, Size) {
  state = after(actions)
  (state.row(), state.stop)
}

test "the cursor pans, and stops at the edges" {
  expect cursor_after([:down(2), :across(:forward)]) == (2, 1)
  expect cursor_after([:down(-1), :across(:back)]) == (0, 0)
  expect cursor_after([:down(99), :end_of_route(:forward), :across(:forward)]) == (5, 4)
  expect cursor_after([:end_of_rows(:forward), :down(-1)]) == (4, 0)
}

test "the next day that was surveyed opens at the nearest time" {
  expect after([:down(2), :day(:forward)]).row() == 4
  expect after([:down(3), :day(:back)]).row() == 0
  expect after([:down(1), :day(:back)]).row() == 1
}

test "another route opens at the nearest departure, and the routes wrap around" {
  state = after([:down(4), :end_of_route(:forward), :route(:back)])
  expect state.route().name == "9" and (state.row(), state.stop) == (1, 1)
  expect after([:route(:forward), :route(:forward)]).route().name == "7"
}

test "zooming out and back in returns to the same trip" {
  row = each(0..6)
  expect after([:down(i32(row)), :zoom_out, :zoom_in]).row() == row
}

test "another hour opens at its fullest usable trip, or an excluded one if that's all it has" {
  expect after([:down(5), :zoom_out, :down(-2), :zoom_in]).row() == 1
  expect after([:down(5), :zoom_out, :down(-2), :across(:forward), :zoom_in]).row() == 3
  expect after([:zoom_out, :down(1), :zoom_in]).row() == 4
  expect after([:zoom_out, :down(2), :zoom_in]).row() == 5
}

test "among hours, the next day is the next kind of day, and another route keeps the hour" {
  expect after([:zoom_out, :day(:forward)]).hour().days == :saturdays
  expect after([:zoom_out, :day(:forward), :day(:back)]).hour().hour == 8
  expect after([:zoom_out, :down(1), :route(:forward)]).hour().hour == 8
}

test "within one trip, down moves along its stops and across moves to other trips" {
  expect cursor_after([:zoom_in, :down(2), :across(:forward)]) == (1, 2)
  expect cursor_after([:zoom_in, :end_of_rows(:forward)]) == (0, 4)
  expect after([:zoom_in, :zoom_in, :zoom_out]).zoom == :trips
}

test "whatever she does, the cursor stays on the landscape" (actions: List<Action>) {
  state = after(actions)
  expect state.row() < state.row_count() and state.stop < state.route().stops.size
}
