# The Drum That Unmixes

This page shows people who blend seeds or spices how tumbling sorts a mixture, and lets them try paddles against it.

A drum of large and small beads turns in the browser. The beads ride up as a solid mass and slide down in a thin layer, where the small ones drop through the gaps. A core of small beads forms in half a minute, and opens into petals over the next minute or two. The challenge is to hold the mixing score at 75% or more.

## Start it

Run this in the project's folder, and open http://127.0.0.1:8080 in a browser that has WebGPU.

    stet run

The page's main job is to put a design of paddles on trial, and compare it with others. This example asks whether scoops help to blend two layers of beads. Its figures are Chromium's, and each trial takes about half a minute.

1. Press Mill, which fits five scoops, and then Hurry and "Make a blend". The page says "Trial 1 ended at 83% (82% to 85%). Blended at 1.35 turns."
2. Press Clear, which takes the scoops out, and then "Make a blend". The page says "Trial 2 ended at 45% (42% to 50%). Never blended."

Trial 1 is now marked Leader, so the scoops do help.

## What is proved, and what is only tested

These are proved:

- Turning never loses or duplicates a bead. The drum checks each move, so none takes a bead through the wall or a paddle.
- Beads move only in the sliding layer, which is near open air.
- The score comes from actual neighbors, and ignores the colors.
- Held is 0.0 beside any score under 75%, and doesn't grow in a jam.
- A trial's scores depend only on its settings and its shuffle, and its result and the Leader follow from the scores.
- Rocking never moves its ends, or runs more than a quarter of a turn past one.

These are only tested:

- The beads slide, sort, keep their room and come to rest as they should.
- Each control asks for the right thing, by mouse, finger or keys.
- The page shows the right figures, words and pictures.
- Paddles that overlap don't slow the drum by much.

The proofs cover the drum, and not the page around it. They don't rule out a crash or a hang, and they rely on Stet's experimental model of a page. The rules below say exactly how far each proof goes.

    stet prove    # proves the claims
    stet test     # runs the tests, which take about half an hour and need Chromium

## The rules

### The controls

You can choose the speed, and reverse, rock, pause or hurry the drum. You can choose the beads by Fill and by Small, the share of small ones, and either slider refills the drum. You can also pour in more by hand, until the drum has about as much as Fill 85% gives. One choice of colors dyes the beads in stripes, and one lights up the sliding layer. Petals, Core, Sun, Mill and Storm are experiments to start from.

**Tapping or dragging in the drum draws a paddle.** Each stroke is joined to the wall and copied around it, and time stands still while you draw. A paddle ends at 1.2 times the drum's width. The drum holds 24, and after that the oldest make room. Undo takes back any change to the paddles. They aren't kept after a reload.

**The keyboard works the hand too.** Tab to the drum. The arrows then move the hand, and Enter or Space puts it down or lifts it.

**Escape drops a stroke or ends a pour,** whatever it's being made with. Time goes on, and the rest of that press does nothing. A dropped stroke fits nothing, and leaves nothing to undo.

**A finger sets a slider as it lifts,** after a tap or a sideways slide. Until then the slider shows the value under the finger, and the drum and a trial go on. If the touch scrolls the panel or is interrupted, the slider goes back.

So scrolling, an interrupted touch on a slider and a dropped stroke never change a setting, the paddles or a trial. That's only tested, with Chromium's emulated touches. One limit is untried: a finger that lands on a slider to stop a coasting panel may count as a tap.

**The page has two accepted limits.** A window as small as 320 by 256 has no room for the drum. A high-contrast theme hides most color swatches, and can make pressed buttons hard to read.

### The beads

**Turning never loses or duplicates a bead.** It's proved that a step leaves as many beads of each size as there were, and changes no bead's size. Pouring and fitting paddles are proved to leave the other beads as they were. Every bead's center is proved to be inside the wall, because the drum checks each move, and refuses one that would end outside. That a new fill fits inside the wall is only tested.

**Beads sift past each other only in the sliding layer.** It's proved that a bead outside the layer keeps exactly its place in the drum, and that the layer is near open air:

- The drum is 300 units wide. A bead only moves if it's within 28 of open air, or within 43 if it or a bead beside it is going faster than 40 a second.
- Open air is a square 9.8 wide in which beads and paddles take up under 31% of the area, or under 36% from 5 rpm. The squares are on a grid of 3.3, and centered at least 3 from the wall. So a hollow under a paddle counts, and so do the gaps between thrown beads.

The proof allows a paddle to lie between a bead and that air. It's only tested that the layer stops at a paddle, and that the beads near air do slide.

**Beads keep their room at every speed.** A pair is crushed if one bead's center is inside the other bead. This rule is only tested.

- A drum without paddles, turning, rocking or stopped, has at most one such pair for each 100 beads. Its bed at rest is never smaller than it was poured by more than 3% of the drum. The tests try random settings and the ends of the sliders, and no setting is known to miss these figures.
- Fins, Scoops and most drawn paddles also keep to one crushed pair in 100, from a second after they're fitted. Two misses are known, and accepted. Long paddles that cross each other or meet at the axle can reach about 2 in 100, and a denser scribble may do worse. In that first second, paddles that are laid over a small fill can reach about 3.

A tumbled bed is looser than a new one, and may grow: by about 5% of the drum with the opening beads, and by up to about 10% in a full drum of large ones.

**The solid mass of a stopped drum is still.** Within 5 seconds of a drum without paddles coming to rest, no bead moves that's more than a sixth of the drum's width below the surface. That's only tested. With paddles, the beads around a buried hollow stay loose, and a few that are pinched between paddles may go on trembling.

**The picture shows every bead once.** It's proved that the drawing code is given each bead exactly once, with its own place, size and speed. The drawing itself is only tested, by looking in the picture for each bead of a small fill, and for the rim, the paddles, the ring and the sliding layer.

**How the beads move is only tested.** The tests check that the surface slides, that a core and then petals form, and that a still drum doesn't sort. They check that a paddle holds beads up, that beads fall through a narrow chute, and that scoops make and keep a blend. They also check that Sun's middle stays put, that Storm throws its beads, that no experiment jams in its first minute, and that a full drum without paddles goes on sliding.

### The paddles

**A refill goes around the paddles.** It leaves out each bead whose center would be under a paddle, and lays the others where a bare drum would have them. That goes for both buttons, both sliders, the trials and the experiments, each of which is filled around its own paddles. Taking paddles away adds no beads.

A paddle that's laid over a bed leaves its beads where they are, hidden until they come loose, so trying one and undoing it costs none. A refill is the way to a clean start.

It's proved that a refill leaves out just those beads. It's also proved that from then until the paddles change, no bead's center is under one, however the drum is turned or poured into.

**Beads don't pass through a paddle, or disappear into one.** It's proved that a bead's move in a step, taken as a straight line, never crosses a paddle's center line, at any speed. It's also proved that no step takes a bead's center from outside the paddles to under one. As with the wall, the drum checks each move, and refuses one that would. That it refuses no other move is only tested.

The proofs of these two rules treat a paddle as a chain of round pegs. It's only tested that the pegs lie along the paddle, and that the formula for whether two lines cross is right.

**Paddles that overlap cost about as much as any others.** With the opening beads at 20 rpm, 24 paddles that are scribbled in one spot take at most twice the work of Scoops. That's only tested.

### The score, Held and jams

The ring's outer arc is the mixing score. The bars inside it turn with the drum, and score the wedge beside them. Held is the number of turns for which the score has stayed at 75% or more, and Best is the longest such streak.

**The score comes from actual neighbors, and ignores the colors.** Two beads are neighbors if the gap between them is under half a small bead's width. The score is how often neighbors differ in size, as a share of how often they would by chance, rounded down, and up to 100%. It's proved that:

- The score and each wedge's score are exactly what trying every two beads would give.
- The score and the bead counts are taken from the drum's own beads: at each refill, five times a second even in a pause, and as a trial ends.
- Dyeing leaves the drum, its score and its chart as they were. To the rules, beads have no color.

Which wedge a bead is in is only tested.

**A score under 75% resets Held.** It does so as it's shown under the drum, even in a jam or while time stands still. No turn from before that score counts toward the next streak. Best is kept, and a pause adds nothing to the chart. It's proved that:

- Held is 0.0 whenever the drum's score is under 75%, and that such a score leaves no turn waiting to be counted.
- A pause leaves Best, the total of turns and the chart as they were, and Held too unless the score is low.

It's only tested that the turns after a low score do count.

**A jammed drum says so, and earns no turns.** An overfilled drum may jam, as a real one may. A tumbled bed swells, and paddles can take the last of its air, which has been seen from Fill 75%. Paddles that seal the beads off from the air can jam even a half-empty drum. Fill's range and the layer's rule don't prevent either.

- It's jammed once fewer than 1 bead in 100 has been in the sliding layer for a second. That's the drum's own second, so it stands still in a pause or a stroke, and Hurry shortens it. A drum with no beads isn't jammed.
- "Jammed" then replaces Blended, Streaky or Sorted, and a notice over the drum says what to do.
- Held and Best stop at the figures that they show when the jam begins, and the jam resets neither. So the turns since the last score, up to a fifth of a second's, don't count either. The score, the ring, the chart and the total of turns go on.
- The jam ends at a refill, or when a score is next taken with at least 1 bead in 100 in the layer.

It's proved that a jam begins by that rule, that only a score or a refill ends one, and that Held and Best don't grow while it lasts. It's only tested that a score does end a jam once there's room, that a jam's turns aren't added afterward, and that the other turns do count.

### Rocking

**While Rock is on, the drum swings between two ends.** It goes half a turn in the chosen direction, then back to where it began, and so on, at the chosen speed. Rock is off when the page opens, and an experiment switches it off.

- Switching Rock on begins the first swing from where the drum is. While it's on, so does a refill, or a press of Reverse, even in a pause or at 0 rpm. The swings never change the Reverse button.
- On reaching an end, the drum slows and turns back as it does for Reverse. So it runs on past the end, by about a fifth of a turn at 20 rpm.
- Turning either way counts toward the total of turns, Held and Best. That includes the run past an end.

It's proved that the first swing begins where the drum is, with its other end half a turn away in the chosen direction, and that a swing turns back just when it reaches an end. It's only tested that the drum does get to each end, and that turning either way counts.

**Rocking never creeps.** Turning, a change of speed or paddles, a pause, Hurry, a stop at 0 rpm, a jam, pouring and dyeing all leave the ends alone, and the swing goes on afterward. It's proved that they never move the ends, and that the drum is never more than a quarter of a turn past one. That bound is for speeds up to 20 rpm, and rocking that begins within 100 million turns of a refill.

**With Rock off, the drum doesn't swing.** It's proved that the motor then eases toward the chosen speed and direction at every step.

### Trials

The trials have a column of their own in a window that's at least 1080 wide. In a narrower one they come after the other controls. Until a trial has ended, a paragraph in place of the list says what they're for.

**A trial is five turns from a refill.** "Keep a blend" starts blended, and "Make a blend" starts in layers. A trial refills at the chosen Fill and Small, and always with the same shuffle, though ordinary refills still differ. It ends any pause, and turns the drum from rest at the chosen speed and direction. After five turns the drum pauses.

At 0 rpm, or if the refill would have no score, the page says why there can be no trial. Nothing changes, so a trial that's running goes on.

**A trial never rocks.** Starting one switches Rock off, and the page says so. "Set up again" switches it off too, and switching it on abandons a trial. It's proved that the drum has no swing during a trial, and that rocking abandons one.

**A trial that's disturbed is abandoned.** It leaves no row, the page says why, and the action has its usual effect.

- Stop abandons it, and doesn't pause the drum. A change of paddles, speed or direction, a poured bead, a refill, an experiment, "Set up again" and another trial abandon it too.
- Pause, Hurry, Copies, the colors and an interrupted touch don't disturb it. Nor does a press that changes nothing, such as Fins when they're fitted already, or pouring where no bead fits.

It's proved that a refill, a poured bead, and a change of paddles, speed or direction each abandon it, and that pauses, Hurry, colors and the frame rate don't.

**A trial is fair, and can be repeated.** In one browser, the same paddles, Fill, Small, start, speed and direction give the same scores and figures. The order in which paddles were drawn makes no difference. Their exact places do, so use "Set up again" to repeat a design that was drawn by hand.

It's proved that a trial's beads and scores depend only on its settings and its shuffle, so pauses, Hurry, colors, the frame rate and earlier beads make no difference. It's only tested that every trial gets the same shuffle, and that the order of drawing makes no difference. Tests also pin the figures of several trials, so that a change to the code can't move them unnoticed.

**A trial's figures come from 101 scores.** It takes one at its start, and one at the step that completes each twentieth of a turn. A moment with no score counts as 0.

- The result is the average of the last 20 scores, rounded down, with their lowest and highest.
- "Make a blend" also gives the turns at its first score of 75% or more, or "Never blended". "Keep a blend" gives the turns at its first score under 75%, or "Held throughout".
- A jam ends it at once, even at its last step, and pauses the drum. Its row says "Jammed", with the turns, and has no other figures.
- A trial's own scores don't touch Held. Held, Best and the two-minute chart go on as usual, by the score under the drum. They take one more score as a trial ends, so the paused drum shows all of its turns.

It's proved that the result, its lowest and highest, and which score first crossed 75% follow from the scores in that way, and that a trial that jams has no result. It's only tested that a trial records the drum's true score at each twentieth of a turn, that a jam ends it at once, and that the turns in a row are right.

**Each trial that ends adds a row, which never changes.** The rows are newest first, and each has a number that's never reused. The list isn't kept after a reload.

- The list keeps ten rows. After an eleventh is added, the oldest that isn't then a Leader goes.
- The chart shows the running trial, marked "Now", or else the chosen row, along with its rivals. Press a row's number to choose it. Each new row is chosen as it's added.
- "Set up again" puts back a row's paddles, Fill, Small, speed and direction, refills as that trial began, and pauses with the drum at rest. It starts no trial. Undo takes back the change of paddles.

That its trial is over is checked each time a row is added. It's proved that adding a row changes no other and reuses no number, and that of eleven rows only the oldest that isn't a Leader goes.

**The best of its rivals is Leader.** Rows with the same Fill, Small and start are rivals. Where two or more rivals in the list have results, the highest is Leader. Results are compared as they're shown, and the earlier wins a tie.

- A design may lead by sealing the beads in, which does keep a blend.
- A design may lead with fewer beads than its rivals, since a refill leaves out those under its paddles. Paddles that cover one size's layer change the mixture, and the row doesn't show that.

It's proved that Leaders are chosen by this rule, that rivals have at most one, and that a trial that jams is never one.

## How it works

Only the sliding layer is simulated, as discs that collide. The faster they move, the more finely each step is cut, which keeps them from sinking into each other. So a fast drum takes more work than a slow one, and a computer that can't keep up shows it in slow motion. Discs in a plane leave fewer gaps than real beads do, so a small bead is nudged downward as it slides past a large one. Nothing places the petals. They grow because large beads grip each other and small ones are slippery.

The code is in site/src.

- rules/ has the beads, their motion and the score. Start with drum.stet, which has the main claims. Held is in logbook.stet, rocking is in motor.stet and swing.stet, and batch.stet says what a refill is. The lemmas are in rules/proofs/.
- engine.stet runs the beads as Wasm, and machine.stet keeps it, the motor, the logbook and a trial in step with the panel. replay.stet defines a trial for the proof.
- picture/ has the shaders, and scene.stet there draws them from back to front.
- panel/ has the controls, each with its own state, and app.stet puts the page together. The paddles belong to workshop.stet. Every slider is slider.stet's, which keeps a scrolling finger from setting it.
- page_tests/ has the page's tests, a file to a subject, and viewer.tests there has their helpers. Other tests are beside their code. pinned.tests pins the figures of trials, and work.tests limits their work.

The spec functions, replay.stet, and the tests' slow models and helpers repeat parts of the code on purpose. Keep them independent of what they check.

The panel uses Stet's look, icons, tooltips and undo history, and the list of trials is a data_table, as cards. It has no menu or dialog for the other parts to fit, and Stet has no part for charts. A trial's news isn't a toast, which would go before someone came back to a long trial, and could cover the drum. The sliders are the browser's own, since widgets/range_slider is for two thumbs. The drum's keys don't use widgets/shortcuts, which is for commands that work all over a page, and Escape is only heard while the hand is down. The jam's notice isn't one of widgets/toasts, which go by a timer or a click, since it has to last just as long as the jam.
