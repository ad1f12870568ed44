# Camera Teardown Chart

`teardown` is for a camera repairer who wants to reach one part, or a few, without dismantling the whole camera. You write notes on which parts cover others, which screws hold what, and which assemblies lift out whole. The program works out what must come off, and orders the work so that you seldom turn the camera over. It prints a checklist for taking the camera apart and putting it back, and it can draw [a chart like this one](examples/kestrel.svg).

## A first job

These notes are in examples/box.txt:

    camera Box camera

    part front plate
      side front
      covers shutter blades
    screws plate screws
      count 4
      side left
      holds front plate
      note M2 × 4, brass.

    part shutter blades
      side front
      note Never oil them.
    part wind key
      side right

Build the program, and ask it how to reach the shutter blades:

    stet build -o tmp/teardown
    tmp/teardown examples/box.txt "shutter blades"

It prints this checklist. The wind key isn't in the way, so it stays on.

    Box camera
    Reaching the shutter blades
    2 steps, 4 screws, 1 turn (no order of these steps has fewer)

    TAKE APART
    Set down the body so that its left faces up.
       1. 4 × plate screws -> tray 1
          Holding: front plate.
          M2 × 4, brass.
    Turn the body so that its front faces up.
          Loose, and may fall: front plate.
       2. front plate
        * Reached: shutter blades
          Never oil them.

    PUT BACK
    Set down the body so that its front faces up.
       2. front plate
    Turn the body so that its left faces up.
          Loose, and may fall: front plate.
       1. 4 × plate screws <- tray 1
          M2 × 4, brass.

## Running it

The first argument is the notes, and the others are the parts that you want to reach. These commands use the notes on a larger camera:

    tmp/teardown examples/kestrel.txt                                         # lists the parts
    tmp/teardown examples/kestrel.txt "shutter blades" --chart tmp/chart.svg  # checklist and chart
    tmp/teardown examples/kestrel.txt mirror --remove                         # takes the part off too
    tmp/teardown examples/kestrel.txt mirror escapement --take meter          # reaches two, takes one off

- `--remove` takes off all the parts that you name.
- `--take PART` takes off one part, and may be repeated.
- `--chart FILE` saves the chart as SVG. `--chart -` prints it in place of the checklist.

The exit code is 1 for a mistake in the notes or a job that can't be done, 2 for a wrong command line or unreadable notes, and 3 if the output couldn't be written.

## Writing the notes

Each line is a keyword and a value. `camera NAME` gives the camera's name, and may be left out. The other lines make up *entries*, which describe the parts and can be in any order. Case doesn't matter.

| An entry starts with | For |
|-|-|
| `part NAME` | a single part |
| `assembly NAME` | parts that can lift out together |
| `screws NAME` or `screw NAME` | a set of screws, or just one |
| `small NAME` | a washer, clip or spring that goes in the tray |

| Lines below it | Meaning |
|-|-|
| `side top` | What has to face up to get at it: top, bottom, front, back, left or right. If it's left out, screws use the side of the first thing they hold, and anything else uses its assembly's. |
| `covers A, B` | These can't be reached until it's off. |
| `holds A, B` | These can't come off until it's off. Screws need this line. |
| `in ASSEMBLY` | It lifts out with that assembly, which may be in another. Screws don't take this line: they're in an assembly if all that they hold is. |
| `opens in place` | The assembly can be opened without being lifted out first. |
| `loosens in place` | Backing these screws off is enough to free what they hold. Only for `screw` and `screws`. |
| `count 3` | How many screws or small parts there are. `screws` needs this line. |
| `note TEXT` | A reminder to show at its step. |

A line that starts with `#` is a comment. **To comment out an entry, comment out all of its lines.** If you comment out just the first, the others go to the entry above.

Start each line of a long note with `note`. To catch a note that runs on, a line that starts an entry or names the camera is a mistake if it's directly below a `note` line, and is indented further than the first line of that note's entry. Each leading space or tab counts as one. If you did mean a new entry, leave a blank line above it. Indentation matters nowhere else, so **a run-on line that isn't indented that far can't be noticed.**

## Reading the checklist

**Steps and stops.** A numbered line is a *step*, which takes something off. Screws and small parts go to a numbered compartment of a tray. Each part that you named gets one *stop*, which is a `Reached` or `Removed` line. Stops with no step, turn or setting down between them are in the order of the notes.

**Assemblies.** An assembly is lifted out before it's opened on the bench, unless it's marked `opens in place`. The body is finished first, and then each assembly on the bench. Of those waiting, the one that was lifted out last goes first.

An assembly that opens in place may have no step, so its note also comes once, directly before the first step or stop inside it, as `Before opening the flash: Discharge the capacitor first.` Outer assemblies go first.

**Screws that loosen in place.** Their step reads `Loosen 2 × grub screws`, and `Tighten 2 × grub screws` on the way back. They take no compartment, and aren't among the summary's screws. They still come out and go to the tray if you ask to take them off, or if they cover something that the job needs. Their step doesn't say why, even if your note on them says "Loosen only". Marking screws never changes which steps a job has, or their order, even if another order would let more of them stay in.

**Loose parts.** Under each `Turn` or `Set down` line, there and back, `Loose, and may fall: prism.` lists whatever is then on that piece with all of its fasteners off or loosened, even if it's covered. What has left in an assembly is on that assembly.

**Putting it back.** The list under `PUT BACK` undoes the steps in reverse. If you named two or more parts, it says `Check first` under the step that hides any of them again.

## Reading the chart

The black spine is the body, and each opened assembly has a colored side spine. If the assembly opens in place, its note is where that spine first starts. Screws and small parts branch off to numbered tray compartments, and assemblies that stay whole branch off as green cards. Screws that are only loosened are a hollow diamond on the spine, and each stop is a red mark.

The left margin shows which way up the work lies, and what's loose on it. The reassembly list is at the bottom, with the same notes and warnings as the checklist's.

## What's proved, checked and tested

The program first makes a *plan*: the steps, the stops, the tray and the order for putting it all back. It then writes the checklist and draws the chart from that plan. The checks and proofs are about the plan, unless they say otherwise.

In short, every plan is checked to be safe, and it's proved that a plan has no step to spare and loses no screw. That it has the fewest turns is only tested. **That the checklist and the chart show the plan's steps and stops in the right order, with nothing added or repeated, is only tested too.**

Below, *proved* means that a rule holds for every input. *Only tested* means that it was tried on examples, mostly against a model that shares no code with the program. In these rules, loosening a screw counts as taking it off, except in the rules on loosening, the tray and what a step hides.

### Safety

A *safe order* takes nothing off twice, or while something still covers or holds it. It ends with every part that you named uncovered, and off if you asked for that. src/safety.stet states that exactly.

**Checked on every run:**
- The plan is a safe order.
- Each part that you named has exactly one stop. `Removed` follows the part's own step. At `Reached` the part is uncovered, and hasn't come off, either by itself or in an assembly that opens in place.

**Proved:**
- The checks match those rules, and no plan can skip them. If one ever failed, the program would stop with no steps printed.
- In a safe order, each fastener is off before what it holds, even inside an assembly.
- You're only told that parts are in each other's way if the job has no safe order.

**Only tested:**
- A job that can be done gets a plan that passes the checks.
- A refusal lists a true loop with no missing link. Random refusals are read back and followed around.

### The notes and the job

**Proved:**
- The plan uses each `covers`, `holds`, `in`, `opens in place` and `loosens in place` line, for the entry above it and with every name that it lists.
- Nothing else is taken to cover, hold or contain anything, except that screws are in an assembly if all that they hold is.
- The job has just the parts that you named, and asks to take off just those that you said to. Naming them in another order, or twice, gives the same job.

**Only tested:**
- Good notes are accepted, and their `side`, `count` and `note` lines are read rightly. 600 random cameras of up to 60 entries are written out and read back.
- The right spellings count as the same name.
- A wrong `loosens` line is refused, and so is a note that runs on. 3,000 random texts try the rule on indentation.

### What comes off, and in what order

**Proved:**
- *Nothing comes off that could have stayed on.* No safe order does the job with only some of the plan's steps, though a different choice of steps might be shorter. If the whole job is to reach one part, that part stays on.
- *An assembly stays whole unless the job needs something inside it.* No safe order keeps one more assembly whole, unless it opens one that the plan doesn't. An assembly always counts as opened if you named a part in it.
- Screws are loosened, and not taken out, just when they're marked `loosens in place`, you didn't ask to take them off, and leaving them in blocks no step or stop of this plan. Nothing is taken off or reached under a loosened screw.

**Only tested:**
- An opened assembly is left in place if it can be.
- No order of the same steps and stops has fewer turns. On a very tangled job the search can't try every order, and the summary then says "another order may have fewer".
- The body comes first, and then the assembly that was lifted out last. Nothing is done in an assembly that opens in place once it's been lifted out. Stops that come together are in the order of the notes.
- `loosens in place` moves no step or stop.

The first two of those are compared with trying every way, for 4,000 jobs of one part and 3,000 of two to four, on cameras of up to ten entries. The turns are also compared on 300 tangles of 15 parts.

### The tray and the way back

**Proved:**
- Each set of screws or small parts that comes off is in exactly one compartment, which is the one that its step names. The tray has nothing else, and so no loosened screws.
- The plan undoes each step exactly once, in reverse order. It tightens each loosened set of screws exactly once, and no other.
- The parts that a step hides are just the named parts that are in view before it's put back, and not after.

### The checklist and the chart

**Proved:**
- The checklist has a line for each stop, and one for each step, with its number, count and name. Screws and small parts have a line to their compartment and a line back from it, with the same numbers. Loosened screws have a `Loosen` line and a `Tighten` line.
- If an assembly that opens in place has a note, the checklist has its `Before opening` line somewhere above each step and stop inside it.
- After any number of steps, the parts that count as loose on a piece are just those that are on it and have fasteners, with every one off or loosened. They're in the order of the notes.
- The chart is never saved without first finding that the file isn't the notes, and no other file is written.
- The drawing starts from the right step numbers and side spines. That doesn't cover what ends up in the picture.

**Only tested:**
- Each turn and setting down prints the list of loose parts for its own piece and moment.
- `Before opening` comes just once, and directly before the first work inside.
- The rest of the checklist is right: the order of its lines, the sides and turns, the title, the summary, the warnings, the notes at steps and stops, the `Check first` lines, and that a part or an assembly has its line under `PUT BACK`.
- The chart is right in all that it shows, including each step, stop, note, warning and compartment, and its reassembly list. The pictures of the camera are only compared with examples/kestrel.svg.

To test the checklist and the chart, both are read back as a repairer would read them, and followed in the model. That's done for over 500 random jobs of one to nine parts, with and without `loosens in place`.

## Changing the program

A job goes through the modules in src/ in this order:

| Modules | What they do |
|-|-|
| entries, notes | They read the notes into a camera. |
| needs, selection, ordering | They choose what comes off, and put it in order. |
| plan, with steps, loosening and hiding | They check that order, and make the plan from it. |
| walk | It lists the turns, steps and stops as the repairer meets them, there or back. |
| wording, with unfastened | They say what she's told at each. A new line for her goes in `under_move` or `under_handling`. |
| checklist, chart | They lay that out. The chart's pieces are in spines, poses, tray and reassembly. |

The rules that the proofs are about are stated in fidelity, safety, necessity and completeness, or beside their code. The tests in src/rules/ run the whole command, with a file for each rule, and the slow model is in src/model.tests. To check a change, run `stet prove --thorough` and then `stet test --thorough --scripts`.
