# A Sea of Silk

This is a toy theater whose ocean is a sheet of blue silk, woven from 235 threads that can slide where they cross. It's for playing with, as a stage designer would: billow it, snag it, rip it and sew it up. A paper ship rides the waves, and the lights go from sunset to moonlight to dawn.

## Running it

You need Stet, and a browser that has WebGPU.

    stet run      # serves the page at http://127.0.0.1:8080
    stet prove    # proves the rules
    stet test     # runs the tests, which take about twenty minutes

### A first play

An unseen designer rehearses on the stage until you take over.

1. **Press Mend, and slide Wind to about a third.** In four seconds the figures say "24,000 in the sheet + 0 flying = 24,000 links, in 235 threads".
2. **Tap the middle with the Shears.** In five seconds the nick has run into a long, fringed tear. Each piece counts as a thread, so there are 350 to 420. Some links may fly, but the total is still 24,000.
3. **Zigzag along the tear with the Needle.** Cross it about 40 times, going into the cloth on each side. The figures show 300 to 450 stitches sewn. In ten seconds the edges have met, except in any branch. The count of threads doesn't fall, since a stitch rejoins none.
4. **Press Mend again.** Every link glides home, and the figures are as they began.

## The rules

### The silk

Warps run lengthwise, and wefts crosswise. A thread is a chain of links, and a cut or a snap opens the joint between two of them. A crossing ties a warp's link to a weft's, and a stitch ties any two links. Distances are in threads, and winds run from 0 for a calm to 100 for a gale. Time passes in steps of a sixtieth of a second.

- The sheet is whatever hangs from a pin, even a scrap. All the rest flies, and with no pin, that's everything.
- A small cut in taut silk runs into a tear, since a snapped thread's load falls on its neighbor.
- Only one joint of silk snaps in a step. So an overloaded thread may wait its turn, stretched well beyond its strength.
- The border is stronger than the rest. A tear stops or turns short of the hem, a cut in the border needn't run, and a thread there may withstand the hook.
- The ship sinks if it sails into a hole, even one that's been laced.

### The controls

- **Gust** (key 1) sweeps wind beneath the silk, and scatters the spray. In a gale it may tear whole silk, which the gale alone doesn't.
- **Hook** (2) draws out one thread and puckers its whole line. If you pull too far, the thread snaps.
- **Shears** (3) make a small cut with a tap. A drag cuts what meets their blades, and a loop frees a scrap.
- **Pins** (4) go in or come out with a tap, and move with a drag.
- **Needle** (5) sews a seam of gold stitches with a drag. A tap unpicks all that's left of one drag, for the nearest seam in reach.
- **Mend** weaves every link back into a new sheet, pinned at its corners.
- **Rehearse** mends away your work, and hands the stage back to the designer. The Needle's act comes last, and its zigzag may now and then leave a gap.

With a keyboard, Tab to the stage. The arrows move the tool, and Space taps, or drags while it's held.

### Taps and drags

- A press that drifts over a thread and a half is a drag, on a phone too. At exactly that distance, it's still a tap with Pins, but already a drag with the Shears or the Needle.
- A tool that's picked up during a drag takes over the rest of it.
- A tap or a loop takes effect as the hand lifts, and only if one tool has had the whole press. So neither counts if it's broken off, as by an incoming call, if the tool changes, or if it began during a mending. A drag that's broken off does leave its pin in.
- The tools do nothing during a mending, or while the GPU is away. Mend waits until the GPU is back.

### Cutting a loop

- **A drag is a loop** if it has been more than 10 threads from where it began, and the hand lifts within 8 threads of that place, as seen on the stage.
- **As the hand lifts from a loop, the shears cut the rest of the way round,** through threads and stitches alike, however the waves have moved the silk. What the loop surrounds flies off, still woven, unless a pin holds it.
- **The loop surrounds the silk that the blades went round,** either way and any number of times. Waves move the silk, and a slow cut tears open ahead of the blades. So the scrap can be smaller than the shape that was drawn, and may lack its middle. A slow loop, or a small one in a fresh wind, may free little or only loose threads, and one on rising silk may free nothing.
- **Finishing cuts only along that loop.** It spares passing spray, a loose thread that only streams by, and silk that's been carried over 20 threads from the hand's path. Flying silk is cut only if the loop begins and ends in the same piece of it.

### Bound silk

A seam binds a band of silk up to seven threads wide, and a pin in cloth binds a patch seven threads across. A lace binds the whole rim of its tear, out to the tips of any branch.

- **Nothing that's bound slides or frays.** So a pucker ends there, and the hook can't draw a thread out of it.
- **Binding takes load off the silk,** by limiting how far its links stretch. A link that's already taut keeps its length, unless it's near to snapping.

### Pinning

- **A standing pin keeps the cloth round it** in winds up to 60, unless a cut or its tear runs right up to it.
- **A pin gives way before its silk does.** Under a heavy pull it slides on the boards, and goes back when that eases. So in taut silk it also hangs back from the hand, until that's 12 threads ahead. Then it's yanked to the hand, which can rip the silk.
- **A pin in a corner of the sheet, or in a loose thread, holds just that link,** and never gives way.

### Sewing

- **A seam has about one stitch to every three threads,** at any pace. Sewing whole silk damages nothing, even where it's puckered or stretched. The needle passes over loose threads, and strips under three threads wide.
- **A seam stops a tear.** In winds up to 60, a tear along either grain stops or turns there, and may go round the end of a short seam. Taking the seam out jolts the silk, which restarts the tear.
- **A gap of up to 25 threads is laced.** One long stitch is anchored in the woven cloth behind each fringe, and draws the edges together over a few seconds. The gap is measured from fringe to fringe, and a flying scrap is as near as it looks. A wider gap isn't bridged, and sewing goes on beyond it.
- **A laced tear seldom runs on.** It has lost the threads that frayed out, so the hems give and the sheet narrows. A branch needs a zigzag of its own.
- **Lacing starts no new tear** in winds up to 60. A lace waits or slips while the threads that it pulls on are near to snapping, and leaves a gap that it can't close safely. Those threads include the hems, and both grains if it lies aslant.
- **A stitch ties as a crossing does.** A scrap that's sewn on frays no further, and scraps that are sewn only to each other fly on together.
- **Stitches aren't links or threads,** and are stronger than the silk inside the border. With none left on the spool, the Needle sews nothing.

### An open question

Should a scrap go on fraying once its pin is pulled? Unlike other scraps, it doesn't while nothing is sewn or bound. That looks like an accident of `Cloth.mark_sewn_scraps`.

## What's proved

These hold whatever the hand and the wind do. During a mending they hold of both the torn sheet and the new one.

- **The length of thread never changes.** However it's cut, torn or sewn, each of the 75 warps keeps its 160 links, and each of the 160 wefts its 75. The figures that the page is given, for the sheet and for what flies, add up to 24,000.
- **A thread snaps only above its own strength.** If a joint snaps in a step, its two links end that step further apart than their thread can bear. No strength ever changes. Whenever joints are found to be overloaded, a joint does snap. Finding them is only tested.
- **Silk flies just when no chain of threads, crossings and stitches ties it to a pin.** Nothing that flies is ever joined, tied or sewn to anything that doesn't. The proof counts a pin as holding one link, so it's only tested that the cloth round that stays on it.
- **The stitches sewn and those on the spool add up to 500,** in the weave and in the figures that the page is given.
- **Only a pressed Needle puts a stitch in,** and the Needle itself changes no thread or crossing.
- **A stitch comes out only** with the shears in the hand, with the Needle in the hand and not pressed, by Mend, or when it's stretched by more than 2.5 threads. Which stitches the shears or a tap pick is only tested.
- **Without the shears in the hand nothing is cut, and without the hook no thread is held.** The second isn't proved of the torn sheet in a mending. Nor is it proved that those tools wait for a press, or for a tap to end.
- **Apart from Mend, a pin goes in or comes out only in a drag of Pins, or as the hand lifts** from a press of Pins. A press that's broken off or taken over before it's a drag leaves the same pins in, and no later lift can finish it. It's only tested that a tap or a drag does put one in, and that a press which Pins took over isn't a tap.
- **Lifting the shears from a drag cuts nothing unless it's a loop,** and then only threads and stitches that are seen to come within 20 threads of its outline. That's a loose limit, which takes in the whole of a small scrap. So it's only tested that a loop frees its scrap, and leaves it whole. Telling their drag from a tap, and measuring the distance from the outline, are only tested too.
- **No step undoes any damage.** A parted joint stays parted, and an undone crossing stays undone. Mend starts a sheet that's whole, with every crossing tied and no stitch in it. Pressed during a mending, it does nothing.
- **A crossing stays on its own warp and weft.** It slides one link at a time, and a slide undoes it only at a loose end.
- **Every link is sent to be drawn.** In each frame, the GPU is given all 24,000 and asked to draw each one. Outside a mending, each is given where it lies, joined or parted as it is, along with as many stitches as are sewn.

The proofs stop at the numbers that the page and the GPU are given. They trust the browser and the page's runtime, and don't rule out a panic. That a new weave is given 235 strengths, all above zero, is checked at run time, as is any index that isn't proved to be in range.

## What's only tested

**Everything that moves is only tested.** That takes in how the silk tears, frays, puckers and flies, and what the tools, the ship, mending and the rehearsal do. The tests try only some moments of the waves, and at others a loop is known to fall short.

**A plain model referees the sea's tests,** which include wild play. It checks the spec's three rules, the stitches' rules and the figures. It also checks that an overstretched thread or stitch does snap, one joint at a time.

**The pointer and the keys are tested on the page.** Those tests check what counts as a tap, that no input is saved up and played late, and that each tool does the same by either. They also read the page's text, and check that the controls fit windows of many shapes.

**The picture is tested in two ways.** Run on the CPU, the shaders give each of the 24,000 links a ribbon with some area, once and in its place, in whole, torn and mending silk. With a GPU, tests look at the silk, the tools and the scenery, but not at each link, since one may hide another.

## Where it's stagecraft

Tears aren't scripted. But the hems' tautness, fraying, the feeding of thread to the hook, a pucker's pleats and binding are each modeled directly. A pin takes its load through friction on the cloth within ten threads, since one link couldn't bear it.

## The code

It's all in site/src.

- **rules/** has the weave in whole numbers, with its proofs.
- **silk/** moves the weave, in the order that `Cloth.step` gives. band.stet binds it, pad.stet grips it for the pins, and lacing.stet draws in the laces. hook.stet, shears.stet, pins.stet and needle.stet are tools, and press.stet tells a tap from a drag. The needle finds cloth by sighting.stet, steers by seam.stet, and asks gaps.stet which gaps to lace.
- **sea.stet** runs all that as Wasm. Its parts are in **sea/**, where gesture.stet follows the hand, and the others say when each tool may act.
- **paint/** draws the stage, as flat shapes from back to front.
- **app.stet** is the page. desk.stet has the person's input, controls.stet the buttons, and rehearsal.stet the designer's script.

Each tool's tests are in sea/, apart from Gust's, which are in sea.tests with all the helpers. The page's are in app.tests. The spec functions, the numbers in claims and the model in referee.tests repeat the code on purpose, so keep them apart from it.

The controls use Stet's look, icons, tooltips and shortcuts. The icons have no needle, so that one is drawn here. None of its other parts has a job here.
