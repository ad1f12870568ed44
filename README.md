# Camera Teardown Chart

`teardown` reads a repairer's notes and works out what must come off a camera to reach one part. It orders the removals to limit turning the body over, prints a checklist, and draws [a chart like this one](examples/kestrel.svg).

    stet build -o tmp/teardown
    tmp/teardown examples/kestrel.txt                                         # lists the parts
    tmp/teardown examples/kestrel.txt "shutter blades" --chart tmp/chart.svg  # checklist and chart
    tmp/teardown examples/kestrel.txt mirror --remove                         # takes the part off too

`--chart -` prints the SVG in place of the checklist. The exit code is 1 for a mistake in the notes or a job that can't be done, 2 for a wrong command line or unreadable notes, and 3 if the output couldn't be written.

In the chart, the black spine is the body, and each opened assembly has a colored side spine. Screws and small parts branch off to numbered tray compartments, and assemblies that stay whole branch off as green cards. The left margin shows which way up the work lies, and the reassembly list is at the bottom.

## Writing the notes

    camera Box camera

    part front plate
      side front
      covers shutter
    screws plate screws
      count 4
      holds front plate
      note M2 × 4, brass.

    assembly shutter
      side front
    part blades
      in shutter

Each line is a keyword and a value. Indentation and case don't matter, entries can be in any order, and a line that starts with `#` is a comment.

| An entry starts with | For |
|-|-|
| `part NAME` | a single part |
| `assembly NAME` | parts that can lift out together |
| `screws NAME` or `screw NAME` | a set of screws, or just one |
| `small NAME` | a washer, clip or spring that goes in the tray |

| Lines below it | Meaning |
|-|-|
| `side top` | What has to face up to get at it: top, bottom, front, back, left or right. If it's left out, screws use the side of the first thing they hold, and anything else uses its assembly's. |
| `covers A, B` | These can't be reached until it's off. |
| `holds A, B` | These can't come off until it's off. Screws need this line. |
| `in ASSEMBLY` | It lifts out with that assembly, which may be in another. Screws don't take this line: they're in an assembly if all that they hold is. |
| `opens in place` | The assembly can be opened without being lifted out first. |
| `count 3` | How many screws or small parts there are. `screws` needs this line. |
| `note TEXT` | A reminder to show at its step. |

## What's proved, checked and tested

**Proved,** of the plan that the checklist and the chart are made from:
- Each set of screws or small parts that comes off is in exactly one tray compartment, which is the one that its step names. The tray has nothing else.
- The reassembly list is the removals in reverse, and has each of them exactly once.

It's also proved that the function that saves the chart first finds that its file isn't the notes.

**Checked on every run:** nothing comes off twice or while something still covers or holds it, and the part is exposed at the end. The check is proved to match that rule as src/safety.stet states it, and no plan can skip it. If it ever failed, the program would stop with no steps printed.

**Only tested:**
- That a plan is found whenever there is one, no step could be left out, no assembly is opened needlessly, and no order of the same steps has fewer turns. These are compared with trying every way, on 3,000 small random cameras. On a very tangled job the search can't try every order, and the summary then says "another order may have fewer".
- Reading the notes, and turning a plan into text and SVG.
