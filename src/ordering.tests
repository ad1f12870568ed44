import ./helpers { camera_of, reach }
import ./selection

fn order_for(parsed: Camera, width: Size) -> Order {
  arrange(parsed, selection.choose(parsed, reach(parsed, "goal")), width)
}

fn names_in_order(text: Str) -> Text {
  parsed = camera_of(text)
  order_for(parsed, 100).removals.map(id => parsed.items[id].name).join(", ")
}

test "a target that's in plain view needs no removals" {
  expect names_in_order("part goal; side top") == ""
}

test "work on one side is done together, and the target's side comes last" {
  expect names_in_order("""
    part goal; side top
    part a; side top; covers goal
    part b; side back; covers goal
    part c; side top; covers goal
    part d; side back; covers goal
    """)
    == "b, d, a, c"
}

test "a part's screws come out just before it does" {
  expect names_in_order("""
    part goal; side top
    screw a screw; holds a
    screw b screw; holds b
    part a; side top; covers goal
    part b; side top; covers goal
    """)
    == "a screw, a, b screw, b"
}

test "a screw stays in while the body is turned, if its side comes up again" {
  expect names_in_order("""
    part goal; side top
    screw lid screw; holds lid
    part lid; side top; covers goal
    part door; side back; covers lid
    part knob; side top; covers door
    """)
    == "knob, door, lid screw, lid"
}

// Working backward, the back offers more to do than the front, but the front has to be chosen.
const tempting = """
  part goal; side top
  part a; side back; covers goal
  part b; side back; covers goal
  part c; side front; covers goal
  part d; side back; covers c
  part e; side left; covers d
  """

test "the side with the most to do isn't always the best one" {
  expect names_in_order(tempting) == "e, a, b, d, c"
  expect order_for(camera_of(tempting), 100).has_fewest_turns
}

test "a search that skips orders says so, and still places everything" {
  order = order_for(camera_of(tempting), 1)
  expect not order.has_fewest_turns and order.removals.sorted() == [1, 2, 3, 4, 5]
}
