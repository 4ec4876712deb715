# Reviews

## 2027-01-09, of commit 64d32ff

**What I tried.** In Chromium, on its software GPU: keys behind the dialog, double clicks, eight metals on a phone, and windows from 320 to 2560 pixels wide. Through throwaway tests of the session:

- 40 runs of 400 random frames, with tools, jobs, stops, Keep my pattern, Undo, Redo and the jeweler. None panicked. Undo after Keep my pattern was always exact. So was Undo and then Redo, apart from one held press, which README.md allows for.
- 695 passes over deeply carved shibuichi that the gauge called safe, and 84 of the jeweler's pieces from new seeds. None cracked.
- 50 sheets that were gouged and rolled both ways to 1.0 mm. None folded, and Heat and Polish reached every cell. On 20 of them, the section's search found no metal at up to 37 of the 25,088 cells. I didn't see that in a picture, so it isn't listed.

### Bugs, worst first

Each was seen on the page, and starts from a new billet of Classic with 15 layers unless it says otherwise.

**1. A double click on Keep my pattern drills a hole in the pattern.**

- Input: in a window of 2560 by 1300, open the page. While the Burl is on the bench, press New stack and double-click Keep my pattern.
- Right answer: the same burl in Classic's metals, as one click gives. "Changing the metals moves nothing", and one Undo gives back the old piece.
- What it did: the burl has a new hole near its front edge, and 42 mm³ more shavings. One Undo takes back only the hole.
- Cancel and Bond the stack do it too, although "Cancel leaves the piece as it was". On a billet, each of the three takes about 1 mm³ at 1920 by 1080, 39 mm³ at 1920 by 1200, and 68 mm³ at 2560 by 1300. At 1920 by 950 and in the five other sizes that I tried, the billet was unharmed.

**2. The rollers work metal that's far below their stop.**

- Input: Roll, Heat, Roll and Heat, which gives 4.5 mm. With size 6, hold the drill left of the middle for a second, and the punch right of it. Polish, set Stop at to 6.0, and Roll.
- Right answer: "The rollers never close past the stop." Only the tip of the bump, at 6.45 mm, stands over that. So the bump ends about 6.0 mm high, and the hole and the flat metal, which are at least 1.5 mm clear of the rollers, are as they were. README.md only excepts hollows that are drawn out with the metal around them, and nothing is drawn out here.
- What it did: the bump is gone, and the sheet's highest point is 4.46 mm. The hole's floor has risen from 1.8 to 2.9 mm, and the whole sheet has lost its polish.

**3. On a phone that's held sideways, the caption hides the cracks along the back edge.**

- Input: in a window of 844 by 390, Roll, Turn and Roll.
- Right answer: cracks show along both the back and the front. "Every cracked patch shows on the sheet", and the Turn ticket has the whole sheet stay in view on a phone.
- What it did: only the front edge looks cracked. The back edge lies under "Drill: Hold to drill an eye.", where its cracks can hardly be made out, and the caption never goes away. It also covers the back edge at 667 by 375, and at 320 by 568 with Section picked.

**4. A tap is cut short if the piece is put away just after it.**

- Input: tap the middle with the drill for 0.1 s. Press Watch the jeweler 0.15 s later, and then Undo.
- Right answer: the whole hole, with 79 mm³ of shavings. "Every press makes its own whole mark", as it does when a Turn or Keep my pattern comes next.
- What it did: the piece comes back with a shallow hole, of 29 mm³, which is never finished.

**5. At 320 pixels wide, the hand tools don't fit.**

- Input: a window of 320 by 568.
- Right answer: all seven buttons are on the screen, as the six jobs are.
- What it did: 20 of Drill's 50 pixels are off the left of the page. As much of Section is off the right, and picking it slides the whole page sideways.

### For the owner to decide

1. **Should the jeweler wait while the dialog is open?** Open the page, press New stack, and take ten seconds to choose metals. The finished Burl has been thrown away by then, so Keep my pattern goes into a half-drilled billet, and Undo can't bring the Burl back. A finished piece stays for eight seconds. A test expects this.
2. **Should Keep my pattern warn before it cracks a piece that's in the rollers?** Roll gold and silver twice, and the gauge says "Hardening". Roll again, and a second into that, keep the pattern in Frost. It ends 19% cracked, with no chance to heat it. README.md gives the rule, but the dialog says nothing of it.
3. **Should the stop warn of a sheet that's already thinner?** After Hammer and Grind, the panel says 5.6 mm. With the stop at 6.0, Roll is still offered, and gives 5.5 mm, with places as thin as 4.0 mm. README.md says that hollows can end thinner, but this sheet's top was flat.
4. **Should a refusal stand behind a lone job?** Roll, and Keep my pattern during it. Order twelve Polishes and a Heat, which is refused. Undo takes back the Polishes, and a new Roll is accepted while the first is still under way. README.md says that jobs are refused until those that were accepted are done or taken back. I found no harm in it.

## 2027-01-09, a second review, of commit cb170d2

The code is as it was for the review above, so I looked elsewhere, and didn't try its bugs again.

**What I tried.** The built page in Chromium, on its software GPU, with a touch screen and with ordinary scroll bars:

- Notices on phones, frame rates from 10 to 144 a second, two mouse buttons at once, drags that leave the bench, reordering metals, double clicks on New stack and Take over, and shortcuts after the focus is lost. Apart from the bugs below, only the wheel was odd: a second of it takes 741 mm³ at 10 frames a second, and 456 mm³ at 60.
- Stacks of one metal and of two layers, and lopsided sheets that were rolled both ways. Thirteen of the jeweler's pieces in a row ended uncracked, and the page's heap didn't grow.
- In a throwaway test, 500 sheets of 2 to 32 layers, which were deeply drilled or gouged with size 12, then rolled and turned. None panicked, or cracked without a warning. The section's search missed metal only within 13 cells of a sheet's ends, so the misses that the review above found are probably slivers of the rim.

### Bugs, worst first

Each was seen on the page, and starts from a new billet of Classic with 15 layers.

**1. On a phone, the notice that says to heat the sheet covers Heat, and leaves Roll free.**

- Input: on a touch screen of 360 by 640, tap Roll three times, letting each finish. "It cracked! Heat the sheet between passes." appears for five seconds. During those, tap where Heat is, and then Roll.
- Right answer: the sheet is heated and rolled, and stays 8% cracked, as it does once the notice has gone. "Jobs are done in the order that they were asked for, and a person is told at once of any that's refused." The style sheet also says that notices keep clear of the jobs' buttons.
- What it did: the notice took the tap, so only the Roll was done, and the sheet ended 52% cracked. It lies over Heat, Hammer, Grind, Polish and Turn. The same happens at 390 by 664 and 375 by 553. At 390 by 844 it covers Undo.

**2. When frames are slow, taps are made with a tool that was picked after them, and can land after an Undo.**

- Input: at 10 frames a second, pick Punch with size 4, and tap ten places, five a second. Press 1, for the drill, 0.3 s after the last tap.
- Right answer: ten bumps and no shavings, as at 15 frames a second and up. "Every press makes its own whole mark, wherever the frames fall and however soon the next one comes."
- What it did: seven bumps and three drilled holes, with 98 mm³ of shavings. It also drilled with the clock running freely, where the software GPU gave 11 frames a second.
- With ten taps of the drill and then Ctrl+Z, the last three holes are drilled after the Undo, and Redo is disabled. At 60 frames a second, that gives the plain billet, and Redo is offered.

**3. The ledger's totals lose their last digit when the panel has a scroll bar.**

- Input: in a window of 1366 by 600, with scroll bars that take up room, add gold, brass and shibuichi to the list, and Bond the stack.
- Right answer: each row adds up as it's shown, such as 4,390 in the sheet, 0 in the shavings and 4,390 in all.
- What it did: the last column reads "Tota", "4,39" and "2,92". The bar that scrolls the ledger sideways is below the window's edge. As much is cut off with five metals in a window that's 560 high, and with three at 490. In taller windows no digit is lost, but the ledger still has that bar.

### For the owner to decide

1. **Should the gauge be in view on a phone?** At 390 by 664, it's over 200 pixels below the screen while the sheet and Roll are in view. So "Heat it before rolling" goes unseen, and the first warning is the crack. Undo is off the screen too.
2. **Should Grind take off most of a carved pattern?** Gouge one groove from back to front with size 6, and Grind takes 0.3 mm off the panel's Thickness. With two grooves it takes 1.8 mm, and with three it leaves a sheet of 3.9 mm that's nearly all plain silver. Its tip only says "Grind it flat", and the notice of a crack suggests grinding.
3. **Should the touch that takes over from the jeweler also drill?** The caption says "Finished. Touch it to take over", and no tool is shown as picked. A tap then drills a hole in the polished Burl. Undo takes that back, and a test expects it.
4. **Should a star come out whole on a sheet that's been hammered and ground?** After Hammer and Grind the top looks flat, but four stars of size 12 all came out broken, and one could hardly be seen. A punch doesn't raise metal that's already hollow beneath, and nothing says to Roll first.
