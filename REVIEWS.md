# Reviews

The owner has decided the ten cases below. Cases 3, 4, 6, 7, 8 and 10 are fixed, and the others stay as they are.

## 2027-01-09, of 2e62b30: no bug found

Tried on the built program:
- 38,000 random jobs of one to six parts, on cameras of 3 to 35 entries, with nested assemblies and loosened screws. A separate model followed each checklist there and back, and checked the refusals, spare steps, opened assemblies, tray, stops, warnings and `Check first`. 20,123 were planned, and for 19,606 of those the turns were compared with trying every order. All agreed.
- Odd notes: a byte order mark, CR and CR LF, Latin-1, accents, markup, names that look alike, huge counts, wrong `loosens` lines, and notes that are empty, cut short or there twice.
- Saving the chart over the notes by a hard link, another path and standard input, a full standard output, and piping the program into itself.
- Size: 5,000 steps, 200 nested assemblies, 1,000 on the bench, and tangles that cut the search short. The worst took 2.1 s and 220 MB.
- Two charts in Chromium, one with long Cyrillic names.

### For the owner to decide
Each of these follows README.md or NOTES.md, but could hurt a repairer. A `/` stands for a new line.

1. **Screws go to the tray above her own "Loosen only", and nothing says why.** With `part dial / side top / part shaft / side top / screw grub / loosens in place / holds dial / covers shaft / note Loosen only.`, reaching `shaft` prints `1. grub -> tray 1`, with `Loosen only.` below it. So does `dial grub --remove`. This is the open question in NOTES.md. Should the step give its reason?
2. **The order of the entries can decide whether such a screw stays in.** With `part lever / side top / assembly unit / side top / opens in place / part dial / in unit / screw grub / holds dial / covers lever / loosens in place`, the job `lever dial unit --remove` prints `grub -> tray 1`. Move the lever's entry to the end, and it prints `Loosen grub`, with the same four steps and no turn. Should a tie go to the order that leaves it in?
3. **The chart's reassembly list leaves out the notes.** In examples/kestrel.svg, "Domed side up." is at the wave washer's removal, but not where it's put back, which is when she needs it. The checklist has it in both places.
4. **The camera may be turned over with a loose part in it.** With `part plate / side top / covers gear / part prism / side top / screws s / count 2 / holds plate, prism / part gear / side bottom`, reaching `gear` warns at step 1 that the prism will be loose. After step 2 it turns the body upside down, with no reminder.
5. **Two assemblies may be opened to keep one whole.** Say that a flap in assembly `a` covers the target, and `a`'s screw is under one part of `b` and one of `c`, which both hide their own screws. All three open in place. If `a` is first in the notes, the plan takes four steps and opens `b` and `c`. Taking off the flap would be one step, and open only `a`.
6. **A note that runs on to a second line can be read as a keyword.** That's usually refused, but not always. With `assembly head / side top / opens in place / part prism / in head / part cover / in head / note Lift gently, there is a / small spring under it. / side top / covers prism`, reaching `prism` sends "spring under it." to the tray, and leaves the cover on. Likewise `camera will jam.` becomes the title, if there's none. Should a line that's indented below a `note` be refused?

## 2027-01-09, of af62dd4: no bug found

This looked where the review above didn't. Tried on the built program:
- **Earlier builds.** 4,000 random jobs without `loosens in place` gave the same checklist, chart or refusal, byte for byte, as e92d026, from before that line. The 1,634 jobs of one part also matched 278c2e8, from before jobs of several parts.
- **Longer jobs.** 2,572 planned jobs of up to 20 parts, of which 1,427 had 30 or more steps and stops. Each chart had the checklist's words, order and sides, there and back. A separate search finished on all but two, and found no order with fewer turns, and no screw that could have waited for its side to come up again.
- **Layout.** 300 charts measured in Chromium, with long names and notes. No text ran off the sheet or into other text, a spine or a mark. Wide Cyrillic capitals can cross the edge of a card, as in `assembly ЩИТОК ВСПЫШКИ ЖЁЛТЫЙ`, and text that's mostly arrows, dashes and emoji can cross it or meet the dotted line to the tray.
- **Saving.** Odd routes to the notes (`notes/`, `missing/../notes`, `..` after a linked folder, a dangling link), a named pipe, a save that runs out of room, and two runs saving at once. The notes were never touched, and no chart was left half written.
- **Text and options.** Persian, emoji, soft hyphens, U+FFFE, Turkish capitals, UTF-16, odd counts, names that start with a dash, and joined or repeated options. An invisible left-to-right or right-to-left mark is refused as a control character, with its line number.
- **Dense notes.** 1,000 parts that each cover all the earlier ones took 6 s. Taking 1,000 parts out of an assembly under 1,000 covers took 11 s, and 500 under 500 took 0.8 s.

### For the owner to decide
These carry on from the six above. None breaks README.md or NOTES.md.

7. **The note on an assembly that opens in place is never shown, or comes too late.** With `assembly flash / side top / opens in place / note Discharge the capacitor first. / part board / in flash / covers tube / part tube / in flash`, reaching `tube` takes off the board, and neither the checklist nor the chart has the note, as the assembly has no step. With `--take flash` too, it comes after the work inside. Should it be shown before the first step or stop in the assembly?
8. **A loose part gets no warning at all if it comes off later.** This is case 4 without its warning. With `part plate / side top / covers latch / part prism / side top / screws s / count 2 / holds plate, prism / part latch / side bottom / covers prism`, the job `prism --remove` takes out the prism's only screws, turns the body upside down and back, and then takes off the prism. Only reaching the prism does warn that it will be loose. Should a turn name the parts that are loose?
9. **Commenting out an entry's first line gives its other lines to the entry above.** A second `side` or `count` is refused, but screws often have neither. With `part lid / side top / part gear / side top / screw lid screw / holds lid / # screw gear screw / holds gear / note Left-hand thread.`, the job `lid --remove` says that the lid screw has a left-hand thread and holds the gear.
10. **A refusal's loop can leave out what joins it up.** With `assembly lens / side front / covers baffle / part element / in lens / part baffle / side back / covers element`, the job `lens --remove` is rightly refused, with `"baffle" covers "element"; "lens" covers "baffle"`. It doesn't say that the element is in the lens, so she sees no loop, and may delete a true `covers` line to get a plan.
