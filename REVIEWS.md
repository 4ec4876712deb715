# Reviews

## 2027-01-09, of commit 64d32ff

**What I tried.** In Chromium, on its software GPU: keys behind the dialog, double clicks, eight metals on a phone, and windows from 320 to 2560 pixels wide. Through throwaway tests of the session:

- 40 runs of 400 random frames, with tools, jobs, stops, Keep my pattern, Undo, Redo and the jeweler. None panicked. Undo after Keep my pattern was always exact. So was Undo and then Redo, apart from one held press, which README.md allows for.
- 695 passes over deeply carved shibuichi that the gauge called safe, and 84 of the jeweler's pieces from new seeds. None cracked.
- 50 sheets that were gouged and rolled both ways to 1.0 mm. None folded, and Heat and Polish reached every cell. On 20 of them, the section's search found no metal at up to 37 of the 25,088 cells. I didn't see that in a picture, so it isn't listed.

### Bugs, worst first

Each was seen on the page, and starts from a new billet of Classic with 15 layers unless it says otherwise.

**1. A double click on Keep my pattern drills a hole in the pattern.**

- Input: in a window of 2560 by 1300, open the page. While the Burl is on the bench, press New stack and double-click Keep my pattern.
- Right answer: the same burl in Classic's metals, as one click gives. "Changing the metals moves nothing", and one Undo gives back the old piece.
- What it did: the burl has a new hole near its front edge, and 42 mm³ more shavings. One Undo takes back only the hole.
- Cancel and Bond the stack do it too, although "Cancel leaves the piece as it was". On a billet, each of the three takes about 1 mm³ at 1920 by 1080, 39 mm³ at 1920 by 1200, and 68 mm³ at 2560 by 1300. At 1920 by 950 and in the five other sizes that I tried, the billet was unharmed.

**2. The rollers work metal that's far below their stop.**

- Input: Roll, Heat, Roll and Heat, which gives 4.5 mm. With size 6, hold the drill left of the middle for a second, and the punch right of it. Polish, set Stop at to 6.0, and Roll.
- Right answer: "The rollers never close past the stop." Only the tip of the bump, at 6.45 mm, stands over that. So the bump ends about 6.0 mm high, and the hole and the flat metal, which are at least 1.5 mm clear of the rollers, are as they were. README.md only excepts hollows that are drawn out with the metal around them, and nothing is drawn out here.
- What it did: the bump is gone, and the sheet's highest point is 4.46 mm. The hole's floor has risen from 1.8 to 2.9 mm, and the whole sheet has lost its polish.

**3. On a phone that's held sideways, the caption hides the cracks along the back edge.**

- Input: in a window of 844 by 390, Roll, Turn and Roll.
- Right answer: cracks show along both the back and the front. "Every cracked patch shows on the sheet", and the Turn ticket has the whole sheet stay in view on a phone.
- What it did: only the front edge looks cracked. The back edge lies under "Drill: Hold to drill an eye.", where its cracks can hardly be made out, and the caption never goes away. It also covers the back edge at 667 by 375, and at 320 by 568 with Section picked.

**4. A tap is cut short if the piece is put away just after it.**

- Input: tap the middle with the drill for 0.1 s. Press Watch the jeweler 0.15 s later, and then Undo.
- Right answer: the whole hole, with 79 mm³ of shavings. "Every press makes its own whole mark", as it does when a Turn or Keep my pattern comes next.
- What it did: the piece comes back with a shallow hole, of 29 mm³, which is never finished.

**5. At 320 pixels wide, the hand tools don't fit.**

- Input: a window of 320 by 568.
- Right answer: all seven buttons are on the screen, as the six jobs are.
- What it did: 20 of Drill's 50 pixels are off the left of the page. As much of Section is off the right, and picking it slides the whole page sideways.

### For the owner to decide

1. **Should the jeweler wait while the dialog is open?** Open the page, press New stack, and take ten seconds to choose metals. The finished Burl has been thrown away by then, so Keep my pattern goes into a half-drilled billet, and Undo can't bring the Burl back. A finished piece stays for eight seconds. A test expects this.
2. **Should Keep my pattern warn before it cracks a piece that's in the rollers?** Roll gold and silver twice, and the gauge says "Hardening". Roll again, and a second into that, keep the pattern in Frost. It ends 19% cracked, with no chance to heat it. README.md gives the rule, but the dialog says nothing of it.
3. **Should the stop warn of a sheet that's already thinner?** After Hammer and Grind, the panel says 5.6 mm. With the stop at 6.0, Roll is still offered, and gives 5.5 mm, with places as thin as 4.0 mm. README.md says that hollows can end thinner, but this sheet's top was flat.
4. **Should a refusal stand behind a lone job?** Roll, and Keep my pattern during it. Order twelve Polishes and a Heat, which is refused. Undo takes back the Polishes, and a new Roll is accepted while the first is still under way. README.md says that jobs are refused until those that were accepted are done or taken back. I found no harm in it.
