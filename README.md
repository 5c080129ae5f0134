# The Drum That Unmixes

A drum of large and small beads turns in the browser, drawn by WebGPU. The beads ride up as a solid mass and slide down in a thin layer, where the small ones drop through the gaps. A core of small beads forms in half a minute, and opens into petals over the next minute or two.

- **Watch the ring.** Its outer arc is the mixing score. The bars inside it turn with the drum, and score the wedge beside them.
- **Draw paddles** by tapping or dragging in the drum, and try to hold the score at 75% or more. Each stroke is joined to the wall and copied around it. Time stands still while you draw. The drum holds 24 paddles, and after that the oldest make room.
- **Choose the beads.** Set the fill and the share of small ones, which refills the drum, or pour in more by hand until it's 85% full.
- **Choose the speed,** or reverse, pause or hurry the drum.
- **Change the colors.** One choice dyes the beads in stripes, and one lights up the sliding layer.
- **Start from an experiment:** Petals, Core, Sun, Mill or Storm.

It needs a browser that has WebGPU.

    stet run      # serves it at http://127.0.0.1:8080
    stet prove    # proves the claims
    stet test     # runs the tests, which take several minutes and need Chromium

## The rules that it keeps

**Turning never loses or duplicates a bead.** It's proved that a step leaves as many beads of each size as there were, and changes no bead's size. It's also proved that every bead's center is inside the wall. That holds because the drum checks each move on every step, and refuses one that would end outside. Pouring is proved to leave the other beads as they were, and so is fitting paddles. That a new fill fits inside the wall is only tested.

**The picture shows every bead once.** It's proved that the scene is given each bead exactly once, with its own place, size and speed. Drawing them is only tested, by looking in the picture for each bead of a small fill.

**Beads keep their room at every speed.** A pair is crushed if one bead's center is inside the other bead. A drum without paddles, turning or stopped, has at most one such pair for each 100 beads, and its bed at rest is never smaller than it was poured by more than 3% of the drum. That's only tested, on drawn settings and at the ends of the sliders. No setting is known to miss these figures. A tumbled bed is looser than a new one, so it does grow: by about 5% of the drum with the opening beads, and by up to about 10% in a full drum of large ones.

**Beads keep their room among paddles, unless a paddle takes it.** This is only tested, and from a second after the paddles are fitted. Beads that start clear of the paddles keep to one crushed pair in 100, and so do Fins and Scoops, except as follows. A paddle that's laid through the bed takes room that the beads had, and the beads that it shoves aside are crushed into others:

- Scoops in reverse at top speed, in a drum that's 80% full or more, reach about 1.2 pairs in 100. The test allows 1.5.
- Many long paddles reach about 4 in 100, and those pairs stay crushed if the paddles seal off a full pocket. The test allows 5. A denser scribble may do worse.

**Beads don't pass through a paddle.** It's proved that the straight way from where a bead begins a step to where it ends never crosses a paddle's center line, at any speed. As with the wall, the drum checks each move, and refuses one that would. The check and its claim share the formula for whether two lines cross, which is only tested. So are that no other move is refused, and that the pegs keep beads out of the paddle's thickness.

**Beads sift past each other only in the sliding layer.** It's proved that a bead outside the layer keeps exactly its place in the drum, and that the layer is near open air. The drum is 300 units wide. A bead only moves if it's within 28 of open air, or within 43 if it or a bead beside it is going faster than 40 a second. Open air is a square 9.8 wide, centered at least 3 from the wall, where the beads and pegs whose centers are in it have under 36% of its area. So a hollow under a paddle counts, and so do the gaps between thrown beads. That the beads near air do slide is only tested.

**The solid mass of a stopped drum is still.** Within 5 seconds of a drum without paddles coming to rest, no bead moves that's more than a sixth of the drum's width below the surface. That's only tested.

**The score comes from actual neighbors, and ignores the colors.** Two beads are neighbors if the gap between them is under half a small bead's width. The score is how often neighbors differ in size, as a share of how often they would by chance, rounded down, and up to 100%. It's proved that the search finds every pair of neighbors in the drum exactly once, and nothing else, and that the score and each wedge's score are exactly what trying every two beads would give. The score and the counts are proved to be taken from the drum's own beads, at each refill and five times a second. Beads have no color, and dyeing is proved to leave the drum, its score and its chart as they were. Which wedge a place is in is only tested, and so is that the page and the ring show these figures, whatever the palette.

The proofs are about calls that return. All of the motion is only tested: that the surface slides, that a core and then petals form, that a still drum doesn't sort, that a paddle holds beads up, that scoops make and keep a blend, that Sun's middle stays put, that Storm throws its beads, and that a full drum without paddles goes on sliding. So is the page. Its tests look in the picture for the beads, the rim, the paddles, the ring and the sliding layer, and read its figures.

**One fault is known.** A tumbled bed of large beads swells, and paddles can then take the last of the air. With no air there's no layer, so the beads ride round as one mass until the drum is refilled. With Fins or Scoops, that has been seen at Fill 80% or more with Small 25% or less.

## How it works

Only the sliding layer is simulated, as discs that collide. The faster they move, the more finely each step is cut, which keeps them from sinking into each other. So a fast drum takes more work than a slow one, and a computer that can't keep up shows it in slow motion. Discs in a plane leave fewer gaps than real beads do, so a small bead is nudged downward as it slides past a large one. Nothing places the petals. They grow because large beads grip each other and small ones are slippery. A paddle that's drawn through the solid mass lies over its beads until they next come loose.

The code is in site/src.

- rules/ has the beads, their motion and the score. Start with drum.stet, which has the main claims. The lemmas are in rules/proofs/.
- engine.stet runs the rules as Wasm, and machine.stet keeps it in step with the panel.
- picture/ has the shaders, and scene.stet there draws them from back to front.
- panel/ has the controls, each with its own state, and app.stet puts the page together.

The panel uses Stet's look, icons and tooltips. It has no table, menu, dialog or list for the other parts to fit.
