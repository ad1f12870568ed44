# Camera Teardown Chart

`teardown` reads a repairer's notes and works out what must come off a camera to reach one part or several. It orders the removals to limit turning the body over, prints one checklist, and draws [a chart like this one](examples/kestrel.svg).

    stet build -o tmp/teardown
    tmp/teardown examples/kestrel.txt                                         # lists the parts
    tmp/teardown examples/kestrel.txt "shutter blades" --chart tmp/chart.svg  # checklist and chart
    tmp/teardown examples/kestrel.txt mirror --remove                         # takes the part off too
    tmp/teardown examples/kestrel.txt mirror escapement --take meter          # reaches two, takes one off

`--remove` takes off all the parts that are named, and `--take PART`, which may be repeated, takes off one. Each named part gets one *stop*, which is a `Reached` or `Removed` line. The body is finished first, and then each assembly on the bench. With two or more parts, the reassembly list says `Check first` under the step that hides any of them again.

`--chart -` prints the SVG in place of the checklist. The exit code is 1 for a mistake in the notes or a job that can't be done, 2 for a wrong command line or unreadable notes, and 3 if the output couldn't be written.

In the chart, the black spine is the body, and each opened assembly has a colored side spine. Screws and small parts branch off to numbered tray compartments, and assemblies that stay whole branch off as green cards. Screws that are only loosened are a hollow diamond on the spine. Each stop is a red mark. The left margin shows which way up the work lies, and the reassembly list is at the bottom.

## Writing the notes

    camera Box camera

    part front plate
      side front
      covers shutter
    screws plate screws
      count 4
      holds front plate
      note M2 × 4, brass.

    assembly shutter
      side front
    part blades
      in shutter

Each line is a keyword and a value. Indentation and case don't matter, entries can be in any order, and a line that starts with `#` is a comment.

| An entry starts with | For |
|-|-|
| `part NAME` | a single part |
| `assembly NAME` | parts that can lift out together |
| `screws NAME` or `screw NAME` | a set of screws, or just one |
| `small NAME` | a washer, clip or spring that goes in the tray |

| Lines below it | Meaning |
|-|-|
| `side top` | What has to face up to get at it: top, bottom, front, back, left or right. If it's left out, screws use the side of the first thing they hold, and anything else uses its assembly's. |
| `covers A, B` | These can't be reached until it's off. |
| `holds A, B` | These can't come off until it's off. Screws need this line. |
| `in ASSEMBLY` | It lifts out with that assembly, which may be in another. Screws don't take this line: they're in an assembly if all that they hold is. |
| `opens in place` | The assembly can be opened without being lifted out first. |
| `loosens in place` | Backing these screws off is enough to free what they hold. Only for `screw` and `screws`. |
| `count 3` | How many screws or small parts there are. `screws` needs this line. |
| `note TEXT` | A reminder to show at its step. |

The step for screws that loosen in place reads `Loosen 2 × grub screws`, and `Tighten 2 × grub screws` on the way back. They take no compartment, and aren't among the summary's screws. They still come out and go to the tray if you ask to take them off, or if they cover something that the job needs.

## What's proved, checked and tested

A *safe order* takes nothing off twice or while something still covers or holds it, and ends with every named part uncovered, and off if you asked for that. src/safety.stet states that exactly. Loosening counts as a removal there and below, except where it's named.

**Checked on every run:** the plan is a safe order, and each named part has exactly one stop. A `Removed` stop has no step between it and the part's own. At a `Reached` stop the part is uncovered, and hasn't come off by itself or in an assembly that opens in place. The checks are proved to match those rules, and no plan can skip them. It's also proved that in a safe order each fastener is out before what it holds, even inside an assembly. If a check ever failed, the program would stop with no steps printed.

**Proved:**
- *The notes.* Each `covers`, `holds`, `in`, `opens in place` and `loosens in place` line reaches the camera as part of the entry above it, with every name that it lists. The camera has no other links or nesting, except that screws are in the assemblies that have all they hold. The plan is made for that camera.
- *The job* has just the parts that you named, and asks to take off just those that you said to. Naming them in another order, or twice, gives the same job, and the checklist and the chart are made from the camera and the job alone.
- *Nothing comes off that could have stayed on.* No safe order does the job with only some of the plan's removals. A different choice of removals might still be shorter. If you only ask to reach one part, it stays on.
- *An assembly stays whole unless the job needs something inside it.* No safe order keeps one more assembly whole, unless it opens one that the plan doesn't. Those that a named part is in always count as opened.
- A job is only refused as a loop of parts in each other's way if it has no safe order.
- *Loosening.* A step loosens its screws just when they're marked `loosens in place`, you didn't ask to take them off, and leaving them in blocks no step or stop. Nothing is taken off or reached under a loosened screw. The reassembly list tightens each loosened set exactly once, and no other.
- *The tray.* Each set of screws or small parts that comes off is in exactly one compartment, which is the one that its step names. The tray has nothing else, and no loosened screws. The reassembly list is the removals in reverse, and has each of them exactly once.
- *The checklist* has a line for each step, with its number, count and name, and a line for each stop. For screws and small parts it has a line to their compartment and a line back from it, with the same numbers. For loosened screws it has a `Loosen` line and a `Tighten` line.
- *What a step hides.* The list of parts to check at a step has just the named parts that are in view before it's put back and not after. Printing that list is only tested.
- *The chart.* Whenever it draws a step, it's given that step's number. At a step or a stop, the open side spines are those of the assemblies around its part. The compartments that it sets out to draw are those of the steps, in order.
- The program only writes a file after finding that it isn't the notes.

**Only tested,** mostly against a model that shares no code with the program:
- That good notes are accepted, that a wrong `loosens` line is refused, which spellings count as the same name, and the `side`, `count` and `note` lines. 600 random cameras of up to 60 entries are written out and read back.
- That the planner's order passes the checks, and that the checks agree with the model.
- That `loosens in place` moves no step or stop. That notes without it give what they did before rests on the earlier checklists in the tests, and on examples/kestrel.svg.
- That the body comes first and then the assembly that was lifted out last, that no step is in an assembly that opens in place once it's been lifted out, and that stops together are in the order of the notes.
- That an opened assembly is left in place if it can be, and that no order of the same steps and stops has fewer turns. These are compared with trying every way, for 4,000 jobs of one part and 3,000 of two to four, on cameras of up to ten entries, and the turns on 300 tangles of 15 parts too. On a very tangled job the search can't try every order, and the summary then says "another order may have fewer".
- The rest of the checklist and the chart: that no line is repeated, the order of the lines, the sides and turns, the title, the summary, the warnings, that each stop is drawn, the chart's words and mark for loosened screws, which step a side spine names, where each shape lands, and the chart's reassembly list. For over 500 random jobs, of one to nine parts, both are read back as a repairer would read them, and followed in the model, with and without `loosens in place`. The pictures of the camera are only compared with examples/kestrel.svg.
