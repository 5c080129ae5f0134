# Reviews

## 2027-01-08, at b6fd7cb

One small bug. No lost bead, panic or wrong trial figure was found.

### The bug

**Held goes on through a score under 75% that's taken in a pause.**

- Input: set Fill 10% and 20 rpm, and press Scoops, "Keep a blend" and Stop. Then pause and go on about four times a second, while the score hovers near 75%.
- Right answer: once the page shows a score under 75%, Held is 0.0. README.md says that such a score resets Held, and that scores are taken in a pause too.
- What it did: paused at 2.1 turns, it showed 73% together with "Held at 75% or more for 2.1 turns". After the pause, the same streak went on to 2.3, and so did Best.
- An easier way to see the first half: set Fill 10%, Small 10% and 20 rpm, refill, and pause after four seconds. Pour about 130 small beads into the air. The page stays at "65% mixed, Streaky" and "Held at 75% or more for 1.1 turns" until the pause ends.

The slow model in machine.tests also skips a pause's scores, so no test objects.

### For the owner to decide

1. **Should a design lead by sealing the beads in?** With the opening beads at 20 rpm, "Keep a blend" gave 91% bare, 95% with Scoops, and 100% and Leader with 24 spokes to the axle. Among those spokes only about 1 bead in 16 is moving at a time, which is too many for a jam. At Fill 50% the same spokes give "Jammed at 0.15 turns", though the drum is half empty. Both follow the rules, but README.md only tells of jams from Fill 75%.
2. **Should Escape drop a stroke that's made with the mouse?** During a trial, drag in the drum, press Escape and let go. The page shows its hint, "Escape drops a stroke", but the paddles are fitted and the trial is abandoned. At 0.7 rpm that can cost seven minutes. README.md only promises Escape for the keyboard.
3. **Should the drum show at 400% zoom?** In a window of 320 by 256, the panel takes the whole width, and the drum can't be seen. It comes back in a larger window.

### What was tried

- **The page, in Chromium:** nine window sizes. A trial through a lost GPU, a hidden tab, a resize and 144 frames a second, and then started by a double click, with the same figures each time. Rocking through 0 rpm, a refused trial, a lost GPU, pouring, Scoops and Undo, with the ends unmoved. "Set up again" over a drawn design, and Undo to get that back. A stroke let go outside the drum. A hundred trials started in a row, with no growth in memory, and 120 random steps.
- **The rules, built natively, in about 200 runs:** the ends of the sliders, rocking, sudden stops, three minutes at rest, pouring while turning, filling the air with beads in a pause, and fitting or clearing paddles over a bed. No bare drum jammed, shrank by 3% or churned deep down. No bare drum, Fins or Scoops broke the limit on crushed pairs. Two scores agreed with a separate count of every pair.
- **The gaps that README.md names:** six dense scribbles of 24 long paddles kept under 1 crushed pair in 100. Laid over a bed, they hid a quarter to two fifths of its beads, which stayed hidden and still count in the score. README.md says that such beads stay.
- **The claims:** five slips were planted in a scratch copy, and all 126 claims still proved. They were: Held taking in all past turns, a jammed drum's too; a trial that runs on after a jam; a trial that caps its scores at 50%; a jammed row that always says 0 turns; and pegs that aren't where their paddle is. The tests weren't run on these. None is in the program, and README.md now calls those parts only tested.

## 2027-01-08, a second look, at 3992ef1

Two small bugs. No lost bead, panic or wrong trial figure was found. The code is as the first review saw it, so its bug and questions still stand.

### The bugs

**1. Paddles that are scribbled in one spot make the drum up to nine times as slow.**

- Input: open the page, pause, and set 20 rpm and Copies 1. Press just inside the wall at three o'clock, and move about an eighth of the drum's width inward. Rub to and fro there 36 times, over about the width of three large beads. Draw 24 such strokes in that spot, and press "Keep a blend".
- Right answer: five turns take about 16 seconds. They did with 24 paddles of the same full length that were spread around the drum.
- What it did: the trial took 146 seconds, at 4 frames a second, with the page busy all that time. Six such strokes at Copies 4 took 40 seconds, and three at Copies 8 took 27. README.md allows slow motion for a fast drum, but the speed was the same each time.

**2. A touch that's canceled on the Fill slider moves it, and doesn't refill the drum.**

- Input: open the page on a touch screen, and drag Fill from 55% to 66%. Cancel the touch before the finger lifts, as a phone does when something interrupts it.
- Right answer: the drum is refilled at 66%, or the slider goes back to 55%. README.md says that setting the fill refills the drum.
- What it did: Fill stayed at 66%, beside the 5,011 small and 1,265 large beads of 55%.

### For the owner to decide

1. **Should scrolling on a phone be able to refill the drum?** At 390 by 800, start a trial, and scroll the panel with a swipe that begins on Fill's track. Fill jumped from 55% to 80%, the beads were replaced, and the trial was abandoned. Small does the same, and Speed jumps too. That's how Chromium's sliders work, but both Fill and Small lie on the way from a trial's buttons to Hurry, and nothing brings the old beads back.
2. **Should a design lead by leaving out one size of bead?** At Fill 10%, Small 45% and 4 rpm, "Make a blend" gave 47% bare and 66% with Scoops. Then ten strokes at Copies 1 were laid side by side over the large beads' layer. The refill left out all but 16 of the 230 large beads, and the row said 84%, Leader and "Blended at 0.00 turns". That follows the rules, but a row doesn't show how many beads it had.
3. **Should the panel be readable in a light high-contrast theme?** With forced colors, a button that's on, such as Pause, has pale yellow words on near white. Five of the six color swatches are blank.

### What was tried

The built site ran in Chromium, on the real clock, with raw mouse, touch and key events. There was no real GPU, phone or screen reader.

- **The page:** swipes and canceled touches on the sliders, and a right click during a drag or a stroke. Eleven trials by keyboard, with the focus on the row that goes. Undo after presses that change nothing. Leaving the page and going back, which kept the beads and the list. Seven window sizes, among them an upright monitor and a phone on its side.
- **One trial, three times:** Fins at Fill 15%, Small 10% and 1.7 rpm. The two that were run to the end, with and without Hurry, had the same figures, and "Held throughout". In the other, Held was reset at 4.1 turns. README.md allows that, since Held and a trial take their scores at different moments.
- **Every Fill, Small and start, natively, with a trial's shuffle:** all 2,584 fit inside the wall, with no crushed pair. Blends began at 95% or more, and layers at 37% or less.
- **Long runs, natively:** 14 of up to 20 minutes, among them Petals, Core, Sun, Mill, and full drums that were slowed from 20 rpm or topped up by hand. Also 54 trials of small fills, and 12 runs of Fins and Scoops at Fill 60% to 74%. None jammed. The 26 runs kept to the limit on crushed pairs, no stopped bare drum churned deep down, and Sun's middle stayed put.
