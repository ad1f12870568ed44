# Notes

## Open questions about the spec
- **Does the part that she wants come off too?** The spec says "reach", so the part is uncovered and keeps its own screws. `--remove` takes it off as well.
- **Is an assembly lifted out before it's opened?** Yes, unless its entry says `opens in place`. Guessing the other way could send her after a part that only shows from behind.
- **What if keeping an assembly whole takes more steps than opening it?** It stays whole, as the spec says.
- **What if an assembly has to be opened anyway, and lifting it out would be quicker?** It's left in place if it can be, and an outer one before an inner one. That can cost a lot. Where six screwed-down levers in a board hide a gear, they all come out in 12 steps, though taking off a cap, unscrewing the board and lifting it would take 3. The alternative is to take the fewest steps, and disturb the board's mounting.
- **Which assembly stays whole, if one or another has to be opened?** The one that's first in the notes, even if four others are opened to spare it. The alternative is to open as few as possible.
- **How much goes in one tray compartment?** One entry of the notes, which is one step. Screws that look alike but were listed apart are never mixed.

## Rules that must always hold
1. No part comes off while something still blocks or fastens it.
2. An assembly stays whole unless the job needs something inside it.
3. Nothing comes off that could have stayed on.
4. Every removed screw belongs to exactly one tray compartment, and returns once in the reassembly list.
5. I don't turn the camera more often than those removals need, or else I'm told that there may be a better order.
6. The chart is never saved over my notes.

## Other rules that a user would notice
- Whatever covers an assembly covers all that's in it, and whatever blocks a part from outside its assembly keeps that assembly from lifting out.
- Where there's a choice of what to remove, no step of the plan can be left out, but a different choice might be shorter.
- Turning an assembly on the bench counts as a turn, and so does a last turn to face the target. First setting down the body or an assembly doesn't.
- A screw stays in through a turn if it can wait until its side comes up again.
- A part that stays on but loses all of its fasteners gets a warning.
- Parts that are in each other's way only stop the jobs that need one of them off, and the message lists the loop.
- An assembly and something inside it can't cover or hold each other, a fastener inside an assembly can't hold anything outside it, and screws can't hold screws. Such notes are refused.
- A name can't have a comma, and no two entries may share one.
- Lines end with LF or CR LF. Any other line break in the middle of a line is refused, even in a comment, since it could hide a `covers` line.
- Steps keep their numbers in the reassembly list, so it counts down. The checklist repeats their notes there, and the chart doesn't.
