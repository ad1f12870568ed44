// Tries the planner, the checklist and the chart on the example camera, without running main.
import ./camera { Id, Job }
import ./chart
import ./checklist
import ./entries { Mistake }
import ./helpers { reach }
import ./needs { Deadlock }
import ./notes
import ./plan
import ./sheet { Sheet }

const kestrel: [u8] = embed "../examples/kestrel.txt"

test "damaged notes are refused or planned, and never cause a panic" (
  position: u16,
  new_byte: u8?,
  target: (u8, Bool),
  others: List<(u8, Bool)>,
) {
  var input = copy kestrel
  index = Int(position) % input.size
  if new_byte is some(byte) { input[index] = byte } else { input.truncate(index) }

  damaged = notes.parse(input.utf8_lossy()) catch Mistake(_) { return }
  if damaged.items.is_empty() { return }
  named =
    (others + [target]).map(((item, is_taken)) => (Id(Int(item) % damaged.items.size), is_taken))
  job = Job(damaged, named.map(each => each.0), named.filter(each => each.1).map(each => each.0))
  teardown = plan.make(damaged, job) catch Deadlock(_) { return }
  expect checklist.write(teardown).contains("TAKE APART")
  expect chart.draw(teardown).ends_with("</svg>\n")
}

test "the Kestrel's chart says which way up the wave washer goes back" {
  parsed = notes.parse(kestrel.utf8_lossy())
  drawn = Sheet(chart.draw(plan.make(parsed, reach(parsed, "shutter blades"))))
  expect drawn.reassembly().first_where(step => step.label == "wave washer")?.remarks
    == "Domed side up."
}
