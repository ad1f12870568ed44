# Notes

## Open questions about the spec
None.

## Rules that must always hold
1. No part comes off while something still blocks or fastens it. Loosened screws no longer fasten, but they still block what they cover.
2. An assembly stays whole unless the job needs something inside it.
3. Nothing comes off that could have stayed on.
4. Every removed screw belongs to exactly one tray compartment, and returns once in the reassembly list.
5. I don't turn the camera more often than those removals need, or else I'm told that there may be a better order.
6. The chart is never saved over my notes.
7. Every part that I name gets exactly one stop, at a moment when I can really get at it.
8. The order in which I name the parts changes nothing in the checklist or the chart.
9. Every screw that I loosen is tightened exactly once on the way back.
10. I see an assembly's note before I do anything inside it.
11. Whenever I turn or set down a piece, I'm told just what's loose on it.
12. A refusal's loop has no missing link.

## Other rules that a user would notice
- A part that's reached is uncovered and keeps its own screws, unless it or they have to come off for another part's sake.
- A part that's named twice counts once, and is taken off if either naming says so. One unknown name or one blocked part refuses the whole job.
- The rules on what comes off hold for the job as a whole. An assembly with any named part inside counts as opened.
- An assembly is lifted out before it's opened, unless its entry says `opens in place`. Nothing is done in one that opens in place once it has been lifted out.
- An assembly stays whole even if that takes more steps than opening it. If one or another has to be opened, the first in the notes stays whole, however many others are opened to spare it.
- An assembly that has to be opened anyway is left in place if it can be, and an outer one before an inner one, even if lifting it out would be quicker.
- A tray compartment holds one entry of the notes. Screws that look alike but were listed apart are never mixed.
- `loosens in place` never changes which steps a job has, or their order, even if another order would let more screws stay in.
- A step that takes marked screws right out doesn't say why, even if my note on it says "Loosen only".
- Loosened screws leave with an assembly that they're in. So they needn't come out for something outside it that they cover, if it's lifted out before that's needed. `Check first` then goes under the assembly's step.
- Loosened screws count as gone for the warning that a part will be loose. If they're named, their `Reached` stop comes before they're loosened.
- Screws that hold an assembly, or anything outside it, aren't inside it. So their step may come before its `Before opening` line.
- Stops have no step number. `Removed` directly follows the part's own step. `Reached` comes while the part is uncovered, has its side up and hasn't itself come off.
- `Reached` stops with no step, turn or setting down between them are in the order of the notes.
- All steps and stops on the body come first. Then each assembly that's opened on the bench is set down once and finished. Of those waiting, the one lifted out last goes first.
- The title lists the parts to reach and then the parts to remove, each in the order of the notes.
- In a job of two or more parts, the reassembly step that first covers named parts, or refits the bench assembly that they're in, says `Check first, as this hides: a, b.` That includes parts that were taken off, but not one that can be reached on the whole camera.
- In the chart for two or more parts, the side spine of an assembly that's opened on the bench names the step that lifted it out. It forks from the spines of the assemblies that it was in, even one that has been lifted out since.
- Whatever covers an assembly covers all that's in it, and whatever blocks a part from outside its assembly keeps that assembly from lifting out.
- Where there's a choice of what to remove, no step of the plan can be left out, but a different choice might be shorter.
- Turning an assembly on the bench counts as a turn, and so does a turn to face a stop. First setting down the body or an assembly doesn't.
- A screw stays in through a turn if it can wait until its side comes up again.
- A part that stays on but loses all of its fasteners gets a warning.
- `Loose, and may fall` never lists the piece that's being handled. Loosened screws are still on their piece, so it lists them if a clip that held them is off.
- Parts that are in each other's way only stop the jobs that need one of them off, and the message lists the loop in order. It goes into and out of assemblies by one `is in` for each level, and repeats one that the loop crosses twice.
- An assembly and something inside it can't cover or hold each other, a fastener inside an assembly can't hold anything outside it, and screws can't hold screws. Such notes are refused.
- A name can't have a comma, and no two entries may share one.
- Lines end with LF or CR LF. Any other line break in the middle of a line is refused, even in a comment, since it could hide a `covers` line.
- In the rule on notes that run on, a no-break space or any other Unicode space counts as a space. A line below a comment isn't directly below a note.
- Steps keep their numbers in the reassembly list, so it counts down. The checklist and the chart both repeat their notes there, after any `Check first`.
