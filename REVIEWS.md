# Reviews

## 2027-01-08, at b6fd7cb

One small bug. No lost bead, panic or wrong trial figure was found.

### The bug

**Held goes on through a score under 75% that's taken in a pause.**

- Input: set Fill 10% and 20 rpm, and press Scoops, "Keep a blend" and Stop. Then pause and go on about four times a second, while the score hovers near 75%.
- Right answer: once the page shows a score under 75%, Held is 0.0. README.md says that such a score resets Held, and that scores are taken in a pause too.
- What it did: paused at 2.1 turns, it showed 73% together with "Held at 75% or more for 2.1 turns". After the pause, the same streak went on to 2.3, and so did Best.
- An easier way to see the first half: set Fill 10%, Small 10% and 20 rpm, refill, and pause after four seconds. Pour about 130 small beads into the air. The page stays at "65% mixed, Streaky" and "Held at 75% or more for 1.1 turns" until the pause ends.

The slow model in machine.tests also skips a pause's scores, so no test objects.

### For the owner to decide

1. **Should a design lead by sealing the beads in?** With the opening beads at 20 rpm, "Keep a blend" gave 91% bare, 95% with Scoops, and 100% and Leader with 24 spokes to the axle. Among those spokes only about 1 bead in 16 is moving at a time, which is too many for a jam. At Fill 50% the same spokes give "Jammed at 0.15 turns", though the drum is half empty. Both follow the rules, but README.md only tells of jams from Fill 75%.
2. **Should Escape drop a stroke that's made with the mouse?** During a trial, drag in the drum, press Escape and let go. The page shows its hint, "Escape drops a stroke", but the paddles are fitted and the trial is abandoned. At 0.7 rpm that can cost seven minutes. README.md only promises Escape for the keyboard.
3. **Should the drum show at 400% zoom?** In a window of 320 by 256, the panel takes the whole width, and the drum can't be seen. It comes back in a larger window.

### What was tried

- **The page, in Chromium:** nine window sizes. A trial through a lost GPU, a hidden tab, a resize and 144 frames a second, and then started by a double click, with the same figures each time. Rocking through 0 rpm, a refused trial, a lost GPU, pouring, Scoops and Undo, with the ends unmoved. "Set up again" over a drawn design, and Undo to get that back. A stroke let go outside the drum. A hundred trials started in a row, with no growth in memory, and 120 random steps.
- **The rules, built natively, in about 200 runs:** the ends of the sliders, rocking, sudden stops, three minutes at rest, pouring while turning, filling the air with beads in a pause, and fitting or clearing paddles over a bed. No bare drum jammed, shrank by 3% or churned deep down. No bare drum, Fins or Scoops broke the limit on crushed pairs. Two scores agreed with a separate count of every pair.
- **The gaps that README.md names:** six dense scribbles of 24 long paddles kept under 1 crushed pair in 100. Laid over a bed, they hid a quarter to two fifths of its beads, which stayed hidden and still count in the score. README.md says that such beads stay.
- **The claims:** five slips were planted in a scratch copy, and all 126 claims still proved. They were: Held taking in all past turns, a jammed drum's too; a trial that runs on after a jam; a trial that caps its scores at 50%; a jammed row that always says 0 turns; and pegs that aren't where their paddle is. The tests weren't run on these. None is in the program, and README.md now calls those parts only tested.
