# Notes

## Open questions about the spec
- **Does the part that she wants come off too?** The spec says "reach", so the part is uncovered and keeps its own screws. `--remove` takes it off as well.
- **Is an assembly lifted out before it's opened?** Yes, unless its entry says `opens in place`. Guessing the other way could send her after a part that only shows from behind.
- **What if keeping an assembly whole takes more steps than opening it?** It stays whole, as the spec says.
- **How much goes in one tray compartment?** One entry of the notes, which is one step. Screws that look alike but were listed apart are never mixed.

## Rules that must always hold
1. No part comes off while something still blocks or fastens it.
2. An assembly stays whole unless the job needs something inside it.
3. Nothing comes off that could have stayed on.
4. Every removed screw belongs to exactly one tray compartment, and returns once in the reassembly list.
5. I don't turn the camera more often than those removals need, or else I'm told that there may be a better order.
6. The chart is never saved over my notes.

## Other rules that a user would notice
- Whatever covers an assembly covers all that's in it, and whatever blocks a part from outside its assembly keeps that assembly from lifting out.
- Where there's a choice of what to remove, no step of the plan can be left out, but a different choice might be shorter. An assembly that has to be opened anyway is left in place if it can be, and an outer one before an inner one.
- If one of two assemblies has to be opened and either would do, the one that's first in the notes stays whole.
- Turning an assembly on the bench counts as a turn, and so does a last turn to face the target. First setting down the body or an assembly doesn't.
- A screw stays in as late as the chosen turns allow.
- A part that stays on but loses all of its fasteners gets a warning.
- Parts that are in each other's way only stop the jobs that need one of them off, and the message lists the loop.
- An assembly and something inside it can't cover or hold each other, a fastener inside an assembly can't hold anything outside it, and screws can't hold screws. Such notes are refused.
- A name can't have a comma, and no two entries may share one.
- Lines end with LF or CR LF. Any other line break in the middle of a line is refused, even in a comment, since it could hide a `covers` line.
- Steps keep their numbers in the reassembly list, so it counts down.
