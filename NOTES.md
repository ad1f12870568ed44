# Notes

## Open questions about the spec
- **Does the part that she wants come off too?** The spec says "reach", so the part is uncovered and keeps its own screws. `--remove` takes it off as well.
- **Is an assembly lifted out before it's opened?** Yes, unless its entry says `opens in place`. Guessing the other way could send her after a part that only shows from behind.
- **What if keeping an assembly whole takes more steps than opening it?** It stays whole, as the spec says.
- **How much goes in one tray compartment?** One entry of the notes, which is one step. Screws that look alike but were listed apart are never mixed.

## Rules that must always hold
1. No part comes off while something still blocks or fastens it.
2. An assembly stays whole unless the job needs something inside it.
3. Nothing comes off that could have stayed on.
4. Every removed screw belongs to exactly one tray compartment, and returns once in the reassembly list.
5. I don't turn the camera more often than those removals need, or else I'm told that there may be a better order.
6. The chart is never saved over my notes.
