# Reviews

## 2027-01-09, of 2e62b30: no bug found

Tried on the built program:
- 38,000 random jobs of one to six parts, on cameras of 3 to 35 entries, with nested assemblies and loosened screws. A separate model followed each checklist there and back, and checked the refusals, spare steps, opened assemblies, tray, stops, warnings and `Check first`. 20,123 were planned, and for 19,606 of those the turns were compared with trying every order. All agreed.
- Odd notes: a byte order mark, CR and CR LF, Latin-1, accents, markup, names that look alike, huge counts, wrong `loosens` lines, and notes that are empty, cut short or there twice.
- Saving the chart over the notes by a hard link, another path and standard input, a full standard output, and piping the program into itself.
- Size: 5,000 steps, 200 nested assemblies, 1,000 on the bench, and tangles that cut the search short. The worst took 2.1 s and 220 MB.
- Two charts in Chromium, one with long Cyrillic names.

### For the owner to decide
Each of these follows README.md or NOTES.md, but could hurt a repairer. A `/` stands for a new line.

1. **Screws go to the tray above her own "Loosen only", and nothing says why.** With `part dial / side top / part shaft / side top / screw grub / loosens in place / holds dial / covers shaft / note Loosen only.`, reaching `shaft` prints `1. grub -> tray 1`, with `Loosen only.` below it. So does `dial grub --remove`. This is the open question in NOTES.md. Should the step give its reason?
2. **The order of the entries can decide whether such a screw stays in.** With `part lever / side top / assembly unit / side top / opens in place / part dial / in unit / screw grub / holds dial / covers lever / loosens in place`, the job `lever dial unit --remove` prints `grub -> tray 1`. Move the lever's entry to the end, and it prints `Loosen grub`, with the same four steps and no turn. Should a tie go to the order that leaves it in?
3. **The chart's reassembly list leaves out the notes.** In examples/kestrel.svg, "Domed side up." is at the wave washer's removal, but not where it's put back, which is when she needs it. The checklist has it in both places.
4. **The camera may be turned over with a loose part in it.** With `part plate / side top / covers gear / part prism / side top / screws s / count 2 / holds plate, prism / part gear / side bottom`, reaching `gear` warns at step 1 that the prism will be loose. After step 2 it turns the body upside down, with no reminder.
5. **Two assemblies may be opened to keep one whole.** Say that a flap in assembly `a` covers the target, and `a`'s screw is under one part of `b` and one of `c`, which both hide their own screws. All three open in place. If `a` is first in the notes, the plan takes four steps and opens `b` and `c`. Taking off the flap would be one step, and open only `a`.
6. **A note that runs on to a second line can be read as a keyword.** That's usually refused, but not always. With `assembly head / side top / opens in place / part prism / in head / part cover / in head / note Lift gently, there is a / small spring under it. / side top / covers prism`, reaching `prism` sends "spring under it." to the tray, and leaves the cover on. Likewise `camera will jam.` becomes the title, if there's none. Should a line that's indented below a `note` be refused?
