# The Drum That Unmixes

A drum of large and small beads turns in the browser, drawn by WebGPU. The beads ride up as a solid mass and slide down in a thin layer, where the small ones drop through the gaps. A core of small beads forms in half a minute, and opens into petals over the next minute or two.

- **Watch the ring.** Its outer arc is the mixing score. The bars inside it turn with the drum, and score the wedge beside them.
- **Draw paddles** by tapping or dragging in the drum, and try to hold the score at 75% or more. Each stroke is joined to the wall and copied around it. Time stands still while you draw. The drum holds 24 paddles, and after that the oldest make room.
- **Choose the beads.** Set the fill and the share of small ones, which refills the drum, or pour in more by hand until it's 85% full.
- **Choose the speed,** or reverse, pause or hurry the drum.
- **Change the colors.** One choice dyes the beads in stripes, and one lights up the sliding layer.
- **Start from an experiment:** Petals, Core, Sun, Mill or Storm.

It needs a browser that has WebGPU.

    stet run      # serves it at http://127.0.0.1:8080
    stet prove    # proves the claims
    stet test     # runs the tests, which take several minutes and need Chromium

## The rules that it keeps

**Turning never loses or duplicates a bead.** It's proved that a step leaves as many beads of each size as there were, and changes no bead's size. It's also proved that every bead's center is inside the wall. That holds because the drum checks each move on every step, and refuses one that would end outside. Adding a bead is proved to leave the others as they were.

**Beads keep their room at every speed.** A pair is crushed if one bead's center is inside the other bead. A drum without paddles, turning or stopped, has at most one such pair for each 100 beads, and its bed at rest is never smaller than it was poured by more than 3% of the drum. That's only tested, on drawn settings and at the ends of the sliders. No setting is known to miss these figures. A tumbled bed is looser than a new one, so it does grow: by about 5% of the drum with the opening beads, and by up to about 10% in a full drum of large ones.

**Beads sift past each other only in the sliding layer.** It's proved that a bead outside the layer keeps exactly its place in the drum. Finding the layer is only tested. It's the beads that are near open air, which includes a hollow under a paddle, and those a little deeper that are moving too fast to lock. So it's thin at low speeds, and takes in all the thrown beads at the highest.

**The solid mass of a stopped drum is still.** Within 5 seconds of a drum without paddles coming to rest, no bead moves that's more than a sixth of the drum's width below the surface. That's only tested.

**The score comes from actual neighbors, and ignores the colors.** Two beads are neighbors if the gap between them is under half a small bead's width. The score is how often neighbors differ in size, as a share of how often they would by chance, up to 100%. It's proved that every pair that the search finds is two different beads that are that close. That it finds each pair exactly once is tested against trying them all, and the score is tested on rows of beads that were worked out by hand. The beads that it's given have no color, and a page test checks that changing the colors leaves it alone.

The proofs are about calls that return. All of the motion is only tested: that the surface slides, that a core and then petals form, that a still drum doesn't sort, that a paddle holds beads up, that scoops make and keep a blend, that Sun's middle stays put, that Storm throws its beads, and that a full drum goes on sliding. So is the page. Its tests look in the picture for the beads, the rim, the paddles, the ring and the sliding layer, and read its figures.

## How it works

Only the sliding layer is simulated, as discs that collide. The faster they move, the more finely each step is cut, which keeps them from sinking into each other. So a fast drum takes more work than a slow one, and a computer that can't keep up shows it in slow motion. Discs in a plane leave fewer gaps than real beads do, so a small bead is nudged downward as it slides past a large one. Nothing places the petals. They grow because large beads grip each other and small ones are slippery. A paddle that's drawn through the solid mass lies over its beads until they next come loose.

The code is in site/src.

- rules/ has the beads, their motion and the score. Start with drum.stet, which has the main claims.
- engine.stet runs the rules as Wasm, and machine.stet keeps it in step with the panel.
- picture/ has the shaders, and scene.stet there draws them from back to front.
- panel/ has the controls, each with its own state, and app.stet puts the page together.

The panel uses Stet's look, icons and tooltips. It has no table, menu, dialog or list for the other parts to fit.
