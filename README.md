# The Drum That Unmixes

A drum of large and small beads turns in the browser, drawn by WebGPU. The beads ride up as a solid mass and slide down in a thin layer, where the small ones drop through the gaps. A core of small beads forms in half a minute, and opens into petals over the next minute or two.

- **Watch the ring.** Its outer arc is the mixing score. The bars inside it turn with the drum, and score the wedge beside them.
- **Draw paddles** by tapping or dragging in the drum, and try to hold the score at 75% or more. Each stroke is joined to the wall and copied around it. Time stands still while you draw. A paddle ends at 1.2 times the drum's width. The drum holds 24, and after that the oldest make room. Undo takes back any change to the paddles. They aren't kept after a reload.
- **Use the keyboard** by tabbing to the drum. Arrows move the hand, and Enter or Space puts it down or lifts it.
- **Press Escape** to drop a stroke or end a pour, whatever it's being made with. Time goes on, and the rest of that press does nothing. A dropped stroke fits nothing, and leaves nothing to undo.
- **Choose the beads.** Set the fill and the share of small ones, which refills the drum, or pour in more by hand until it has about as much as Fill 85% gives.
- **Choose the speed,** or reverse, rock, pause or hurry the drum. The rules of Rock are under Rocking, below.
- **Use a touch screen.** A tap or a sideways slide sets a slider as the finger lifts. Until then the slider shows the value under the finger, and the drum and a trial go on. If the touch scrolls the panel or is interrupted, the slider goes back, and nothing else changes.
- **Change the colors.** One choice dyes the beads in stripes, and one lights up the sliding layer.
- **Start from an experiment:** Petals, Core, Sun, Mill or Storm.
- **Put a design on trial,** and compare it with others. The rules are under Trials, below.

It needs a browser that has WebGPU.

    stet run      # serves it at http://127.0.0.1:8080
    stet prove    # proves the claims
    stet test     # runs the tests, which take about half an hour and need Chromium

## What the owner has decided

- A trial never rocks.
- A design may lead by sealing the beads in, which does keep a blend.
- A design may lead with fewer beads than its rivals, since a refill leaves out those under its paddles. Paddles that cover one size's layer change the mixture, and the row doesn't show that.
- A finger that lands on a slider to stop a coasting panel may count as a tap. That hasn't been tried.
- Two limits stay. A window as small as 320 by 256 has no room for the drum. A high-contrast theme hides most color swatches, and can make pressed buttons hard to read.

## Rocking

Rock is on or off, and is off when the page opens. While it's on, the drum goes half a turn in the chosen direction, then back to where it began, and so on, at the chosen speed. Those two places are the ends.

- On reaching an end, the drum slows and turns back as it does for Reverse. So it runs on past the end, by about a fifth of a turn at 20 rpm.
- Switching Rock on begins the first swing from where the drum is. While it's on, so does a refill, or a press of Reverse, even in a pause or at 0 rpm. The swings never change the Reverse button.
- A change of speed or paddles, a pause and pouring leave the ends alone, and the swing goes on afterward. So do Hurry, a stop at 0 rpm and a jam.
- With Rock switched off, the drum goes on in the chosen direction. An experiment switches it off.
- A trial always turns one way. Starting one switches Rock off, and the page says so. "Set up again" switches it off too. Switching it on abandons a trial.
- Turning either way counts toward the total of turns, Held and Best. That includes the run past an end.

## Trials

**Running one.** "Keep a blend" starts blended, and "Make a blend" starts in layers. A trial refills around the fitted paddles, at the chosen Fill and Small, and always with the same shuffle. Ordinary refills still differ. It ends any pause, switches Rock off, and turns the drum from rest for five turns, at the chosen speed and direction. Then the drum pauses.

- At 0 rpm, or if the refill would have no score, the page says why there can be no trial. Nothing changes, so a trial that's running goes on.
- Pause, Hurry, Copies, the colors, scrolling, an interrupted touch and a dropped stroke don't disturb it. Nor does a press that changes nothing, such as Fins when they're fitted already, or pouring where no bead fits.
- Stop abandons it. So does a change of paddles, speed or direction, switching Rock on, a poured bead, a refill, an experiment, "Set up again" or another trial. It leaves no row, the page says why, and the action has its usual effect. Stop doesn't pause the drum.
- The order in which paddles were drawn makes no difference. Their exact places do, so use "Set up again" to repeat a design that was drawn by hand.

**Its figures.** It takes a score at its start, and at the step that completes each twentieth of a turn, which makes 101. A moment with no score counts as 0.

- The result is the average of the last 20 scores, rounded down, with their lowest and highest.
- "Make a blend" also gives the turns at its first score of 75% or more, or "Never blended". "Keep a blend" gives the turns at its first score under 75%, or "Held throughout".
- A jam ends it at once, even at its last step, and pauses the drum. Its row says "Jammed", with the turns, and has no other figures.
- Held, Best and the two-minute chart go on as usual. They take one more score as a trial ends, so the paused drum shows all of its turns.

**Comparing.** Each trial that ends adds a row, newest first, with a number that's never reused. The list isn't kept after a reload.

- Rows with the same Fill, Small and start are rivals. Where two or more rivals in the list have results, the highest is Leader. Results are compared as they're shown, and the earlier wins a tie.
- The list keeps ten rows. After an eleventh is added, the oldest that isn't then a Leader goes.
- The chart shows the running trial, marked "Now", or else the chosen row, along with its rivals. Press a row's number to choose it. Each new row is chosen as it's added.
- "Set up again" puts back a row's paddles, Fill, Small, speed and direction, switches Rock off, refills as that trial began, and pauses with the drum at rest. It starts no trial. Undo takes back the change of paddles.

The trials have a column of their own in a window that's at least 1080 wide. In a narrower one they come after the other controls. Until a trial has ended, a paragraph in place of the list says what they're for.

## The rules that it keeps

Each rule says what's proved of it, and what's only tested. Two limits apply to them all:

- The proofs cover the drum, and not the page around it. It's only tested that each control asks for the right thing, and that the page shows the right figures, words and pictures.
- A proof doesn't rule out a crash or a hang, and it relies on Stet's experimental model of a page.

**Rocking never creeps.** It's proved that:

- The first swing begins where the drum is, and its other end is half a turn away in the chosen direction.
- Turning, a pause, Hurry, a change of speed or paddles, pouring and dyeing never move the ends.
- A swing turns back just when it reaches an end.
- The drum is never more than a quarter of a turn past an end. That's for speeds up to 20 rpm, and rocking that begins within 100 million turns of a refill.

It's only tested that the drum does get to each end, and that turning either way counts.

**With Rock off, the drum doesn't swing.** It's proved that the motor then eases toward the chosen speed and direction at every step.

**A trial is fair, and can be repeated.** In one browser, the same paddles, Fill, Small, start, speed and direction give the same scores and figures. It's proved that:

- A trial's beads and scores depend only on its settings and its shuffle. Pauses, Hurry, colors, the frame rate and earlier beads make no difference, and don't abandon it.
- A refill, a poured bead, rocking, and a change of paddles, speed or direction each abandon it.

It's only tested that a trial records the drum's true score at each twentieth of a turn, that every trial gets the same shuffle, and that the order of drawing the paddles makes no difference. Tests also pin the figures of several trials, so that a change to the code can't move them unnoticed.

**Scrolling, an interrupted touch on a slider and a dropped stroke never change a setting, the paddles or a trial.** That's only tested, with Chromium's emulated touches.

**A row comes only from an undisturbed trial, and never changes.** That its trial is over is checked each time a row is added. It's proved that:

- A row's result, its lowest and highest, and which score first crossed 75% follow from its scores, by the rules under Trials.
- A trial that jams has no result, and is never Leader.
- Leaders are chosen by the rule under Trials, and rivals have at most one.
- Adding a row changes no other and reuses no number. Of eleven rows, only the oldest that isn't a Leader goes.

It's only tested that a jam ends a trial at once, and that the turns in a row are right.

**Turning never loses or duplicates a bead.** It's proved that a step leaves as many beads of each size as there were, and changes no bead's size. Pouring and fitting paddles are proved to leave the other beads as they were. Every bead's center is proved to be inside the wall, because the drum checks each move, and refuses one that would end outside. That a new fill fits inside the wall is only tested.

**A refill goes around the paddles.** It leaves out each bead whose center would be under a paddle, and lays the others where a bare drum would have them. That goes for both buttons, both sliders and the experiments, each of which is filled around its own paddles. Taking paddles away adds no beads.

A paddle that's laid over a bed leaves its beads where they are, hidden until they come loose, so trying one and undoing it costs none. A refill is the way to a clean start.

It's proved that a refill leaves out just those beads. It's also proved that from then until the paddles change, no bead's center is under one, however the drum is turned or poured into.

**Beads don't pass through a paddle, or disappear into one.** It's proved that a bead's move in a step, taken as a straight line, never crosses a paddle's center line, at any speed. It's also proved that no step takes a bead's center from outside the paddles to under one. As with the wall, the drum checks each move, and refuses one that would. That it refuses no other move is only tested.

The proofs of these last two rules treat a paddle as a chain of round pegs. It's only tested that the pegs lie along the paddle, and that the formula for whether two lines cross is right.

**The picture shows every bead once.** It's proved that the drawing code is given each bead exactly once, with its own place, size and speed. The drawing itself is only tested, by looking in the picture for each bead of a small fill.

**Beads keep their room at every speed.** A pair is crushed if one bead's center is inside the other bead. A drum without paddles, turning, rocking or stopped, has at most one such pair for each 100 beads. Its bed at rest is never smaller than it was poured by more than 3% of the drum. That's only tested, on random settings and at the ends of the sliders. No setting is known to miss these figures.

A tumbled bed is looser than a new one, and may grow: by about 5% of the drum with the opening beads, and by up to about 10% in a full drum of large ones.

**Beads keep their room among paddles.** Fins, Scoops and most drawn paddles also keep to one crushed pair in 100. That's only tested, and from a second after the paddles are fitted. These are known to miss it, and are accepted:

- Long paddles that cross each other or meet at the axle can reach about 2 in 100. A denser scribble may do worse.
- In that first second, paddles that are laid over a small fill can reach about 3.

**Beads sift past each other only in the sliding layer.** It's proved that a bead outside the layer keeps exactly its place in the drum, and that the layer is near open air:

- The drum is 300 units wide. A bead only moves if it's within 28 of open air, or within 43 if it or a bead beside it is going faster than 40 a second.
- Open air is a square 9.8 wide in which beads and paddles take up under 31% of the area, or under 36% from 5 rpm. The squares are on a grid of 3.3, and centered at least 3 from the wall. So a hollow under a paddle counts, and so do the gaps between thrown beads.

The proof allows a paddle to lie between a bead and that air. It's only tested that the layer stops at a paddle, and that the beads near air do slide.

**A score under 75% resets Held.** It does so as it's shown under the drum, even while time stands still. No turn from before that score counts toward the next streak. Best is kept, and a pause adds nothing to the chart. The scores that a trial takes for its own curve don't touch Held. It's proved that:

- Held is 0.0 whenever the drum's score is under 75%, and that such a score leaves no turn waiting to be counted.
- A pause leaves Best, the total of turns and the chart as they were, and Held too unless the score is low.

It's only tested that the turns after a low score do count.

**A jammed drum says so, and earns no turns.** An overfilled drum may jam, as a real one may. A tumbled bed swells, and paddles can take the last of its air, which has been seen from Fill 75%. Paddles that seal the beads off from the air can jam even a half-empty drum. Fill's range and the layer's rule don't prevent either.

- It's jammed once fewer than 1 bead in 100 has been in the sliding layer for a second. That's the drum's own second, so it stands still in a pause or a stroke, and Hurry shortens it. A drum with no beads isn't jammed.
- "Jammed" then replaces Blended, Streaky or Sorted, and a notice over the drum says what to do.
- "Held at 75%" and Best stop at the figures that they show when the jam begins. So the turns since the last score, up to a fifth of a second's, don't count either. A jam resets neither, though a score under 75% still resets Held. The score, the ring, the chart and the total of turns go on.
- The jam ends at a refill, or when a score is next taken with at least 1 bead in 100 in the layer. Scores are taken in a pause too.

It's proved that a jam begins by that rule, that only a score or a refill ends one, and that Held and Best don't grow while it lasts. It's only tested that a score does end a jam once there's room, that a jam's turns aren't added afterward, and that the other turns do count.

**The solid mass of a stopped drum is still.** Within 5 seconds of a drum without paddles coming to rest, no bead moves that's more than a sixth of the drum's width below the surface. That's only tested. With paddles, the beads around a buried hollow stay loose, and a few that are pinched between paddles may go on trembling.

**Paddles that overlap cost about as much as any others.** With the opening beads at 20 rpm, 24 paddles that are scribbled in one spot take at most twice the work of Scoops. That's only tested.

**The score comes from actual neighbors, and ignores the colors.** Two beads are neighbors if the gap between them is under half a small bead's width. The score is how often neighbors differ in size, as a share of how often they would by chance, rounded down, and up to 100%. It's proved that:

- The score and each wedge's score are exactly what trying every two beads would give.
- The score and the bead counts are taken from the drum's own beads: at each refill, five times a second, and as a trial ends.
- Dyeing leaves the drum, its score and its chart as they were. To the rules, beads have no color.

Which wedge a bead is in is only tested.

**How the beads move is only tested.** The tests check that the surface slides, that a core and then petals form, and that a still drum doesn't sort. They check that a paddle holds beads up, that beads fall through a narrow chute, and that scoops make and keep a blend. They also check that Sun's middle stays put, that Storm throws its beads, that no experiment jams in its first minute, and that a full drum without paddles goes on sliding. The page's tests read its figures, and look in the picture for the beads, the rim, the paddles, the ring and the sliding layer.

## How it works

Only the sliding layer is simulated, as discs that collide. The faster they move, the more finely each step is cut, which keeps them from sinking into each other. So a fast drum takes more work than a slow one, and a computer that can't keep up shows it in slow motion. Discs in a plane leave fewer gaps than real beads do, so a small bead is nudged downward as it slides past a large one. Nothing places the petals. They grow because large beads grip each other and small ones are slippery.

The code is in site/src.

- rules/ has the beads, their motion and the score. Start with drum.stet, which has the main claims. The lemmas are in rules/proofs/.
- engine.stet runs the rules as Wasm, and machine.stet keeps it in step with the panel. It also runs a trial, which replay.stet defines for the proof, and rocks the drum by rules/swing.stet.
- picture/ has the shaders, and scene.stet there draws them from back to front.
- panel/ has the controls, each with its own state, and app.stet puts the page together. Every slider is slider.stet's, which keeps a scrolling finger from setting it.

The panel uses Stet's look, icons, tooltips and undo history, and the list of trials is a data_table, as cards. It has no menu or dialog for the other parts to fit, and Stet has no part for charts. A trial's news isn't a toast, which would go before someone came back to a long trial, and could cover the drum. The sliders are the browser's own, since widgets/range_slider is for two thumbs. The drum's keys don't use widgets/shortcuts, which is for commands that work all over a page, and Escape is only heard while the hand is down. The jam's notice isn't one of widgets/toasts, which go by a timer or a click, since it has to last just as long as the jam.
