# Notes

## Rules that must always hold
1. No part comes off while something still blocks or fastens it. Loosened screws no longer fasten, but they still block what they cover.
2. An assembly stays whole unless the job needs something inside it.
3. Nothing comes off that could have stayed on.
4. Every removed screw belongs to exactly one tray compartment, and returns once in the reassembly list.
5. I don't turn the camera more often than those removals need, or else I'm told that there may be a better order.
6. The chart is never saved over my notes.
7. Every part that I name gets exactly one stop, at a moment when I can really get at it.
8. The order in which I name the parts changes nothing in the checklist or the chart.
9. Every screw that I loosen is tightened exactly once on the way back.
10. I see an assembly's note before I do anything inside it.
11. Whenever I turn or set down a piece, I'm told just what's loose on it.
12. A refusal's loop has no missing link.

## Other rules that a user would notice

### The notes
- A name can't have a comma, and no two entries may share one.
- An assembly and something inside it can't cover or hold each other, a fastener inside an assembly can't hold anything outside it, and screws can't hold screws. Such notes are refused.
- Lines end with LF or CR LF. Any other line break in the middle of a line is refused, even in a comment, since it could hide a `covers` line.
- In the rule on notes that run on, a no-break space or any other Unicode space counts as a space. A line below a comment isn't directly below a note.

### What comes off
- The job is planned as a whole, so one unknown name or one blocked part refuses all of it. A part that's named twice is taken off if either naming says so.
- Whatever covers an assembly covers all that's in it, and whatever blocks a part from outside its assembly keeps that assembly from lifting out.
- An assembly stays whole even if that takes more steps than opening it. If one or another has to be opened, the first in the notes stays whole, however many others are opened to spare it. Of those that are opened anyway, an outer one is left in place before an inner one, even if lifting it out would be quicker.
- Parts that are in each other's way only stop the jobs that need one of them off, and the message lists the loop in order. It goes into and out of assemblies by one `is in` for each level, and repeats one that the loop crosses twice.
- Loosened screws are still on their piece, so `Loose, and may fall` lists them if a clip that held them is off. They leave with an assembly that they're in, so they needn't come out for something outside it that they cover, if it's lifted out before that's needed. `Check first` then goes under the assembly's step.

### The order of work
- A stop has no step number. `Reached` comes while the part has its side up, and for screws, before they're loosened. The part keeps its own screws, unless it or they have to come off for another part's sake.
- Each assembly that's opened on the bench is set down once and finished. Turning it counts as a turn, and so does a turn to face a stop. First setting down the body or an assembly doesn't.
- A screw stays in through a turn if it can wait until its side comes up again.

### The checklist and the chart
- The title lists the parts to reach and then the parts to remove, each in the order of the notes.
- A tray compartment holds one entry of the notes. Screws that look alike but were listed apart are never mixed.
- A part that stays on, though the job takes off or loosens all of its fasteners, gets a warning under their steps. `Loose, and may fall` never lists the piece that's being handled.
- Screws that hold an assembly, or anything outside it, aren't inside it. So their step may come before its `Before opening` line.
- Steps keep their numbers in the reassembly list, so it counts down. Their notes are repeated there, after any `Check first`.
- `Check first` goes under the step that first covers a named part, or refits the bench assembly that it's in. That includes parts that were taken off, but not one that can be reached on the whole camera.
- In the chart for two or more parts, the side spine of an assembly that's opened on the bench names the step that lifted it out. It forks from the spines of the assemblies that it was in, even one that has been lifted out since.
