# A Sea of Silk

A toy theater whose ocean is a sheet of blue silk, woven from 235 separate threads that can slide where they cross. Wind billows it, a paper ship rides it, and the lights go from sunset to moonlight to dawn. An unseen designer rehearses on it until you take over, with the Needle's act last.

- **Gust** (key 1) sweeps wind beneath the silk, and scatters the spray.
- **Hook** (2) draws out one thread and puckers its whole line. Pull too far, and it snaps, though one in the strong border may hold.
- **Shears** (3) make a small cut with a tap, which in taut silk runs into a long, fringed tear. Drag a loop to free a scrap. Loose scraps and threads fly off as spray, and the ship sinks if it sails into a hole.
- **Pins** (4) can be moved, pulled out or added. With none left, the whole sheet flies.
- **Needle** (5) sews a seam of gold stitches with a drag, which stops a tear, laces one shut or saves a scrap. A tap unpicks a seam.
- **Wind** goes from a calm to a gale, **Mend** weaves every link back, and **Rehearse** hands the stage back to the designer.

With a keyboard, Tab to the stage. The arrows move the tool, and Space taps, or drags while it's held.

A tap takes effect as the hand lifts, so a press that's broken off, as by an incoming call, isn't one. A tool that's picked up during a drag takes over the rest of it. A drag that's broken off leaves its pin in. The tools do nothing during a mending, or while the GPU is away.

There are a few limits:

- A press that drifts over a thread and a half is a drag, on a phone too. At exactly that distance, it's still a tap with Pins, but already a drag with the Shears or the Needle.
- Rehearse begins by mending away the designer's work, and its zigzag may now and then leave a gap.
- Mend, pressed while the GPU is away, acts when that's back.
- The ship sinks in a laced tear, and Gust may tear whole silk in a gale.

It needs a browser that has WebGPU.

    stet run      # serves it at http://127.0.0.1:8080
    stet prove    # proves the rules
    stet test     # runs the tests, which take about twenty minutes

## Cutting a loop

- **A drag is a loop** if it has been more than 10 threads from where it began, and the hand lifts within 8 threads of that place, as seen on the stage. Any other drag cuts only what meets its blades.
- **As the hand lifts from a loop, the shears cut the rest of the way round,** through threads and stitches alike, however the waves have moved the silk. What the loop surrounds flies off, still woven, unless a pin holds it.
- **The loop surrounds the silk that the blades went round,** either way and any number of times. Waves carry the silk about under the blades, and a slow cut tears open ahead of them. So the scrap can be smaller than the shape that the hand drew, and what lay at its middle may have slipped out. A slow loop, or a small one in a fresh wind, may free little or only loose threads, and one on rising silk may free nothing.
- **Finishing cuts only along that loop.** It leaves alone passing spray, a loose thread that only streams by, and any silk that's been carried more than 20 threads from the hand's path, which is about as far as a gale's waves can move it. Flying silk is cut only if the loop begins and ends in the same piece of it.
- **A drag that's broken off, or that another tool takes over, isn't finished.** Nor is one that the Shears take over, or that began during a mending.

## Pinning

- **A standing pin keeps the cloth round it** in winds up to 60, unless a cut or its tear runs right up to it. It binds a patch seven threads across as a seam does, so nothing there slides or frays. Pulling it frees its scrap.
- **A pin gives way before its silk does.** Under a heavy pull it slides on the boards, and goes back when that eases. So in taut silk it also hangs back from the hand, until that's 12 threads ahead. Then it's yanked to the hand, which can rip the silk.
- **A pin in a corner of the sheet, or in a loose thread, holds just that link,** and never gives way.

## Sewing

- **A drag sews a seam** along its path, with about one stitch to every three threads, at any pace. Sewing whole silk damages nothing, even where it's puckered or stretched.
- **A seam stops a tear.** It binds a band of silk up to seven threads wide, and takes load off it. In winds up to 60, a tear along either grain stops or turns there, and may go round the end of a short seam. Nothing in the band slides or frays, so a pucker ends at a seam, and the hook can't draw a thread out of one.
- **A gap of up to 25 threads is laced.** One long stitch grips the woven cloth behind each fringe, and draws the edges together over a few seconds. A wider gap isn't bridged, and sewing goes on beyond it. The gap is measured from fringe to fringe, and a flying scrap is as near as it looks. The needle passes over loose threads and strips under three threads wide.
- **Lacing starts no new tear** in winds up to 60. Where it can't close a gap safely, it leaves the gap. A lace also binds the whole rim of its tear, out to the tips of any branch, so the tear frays no further and seldom runs on.
- **A stitch ties as a crossing does.** A scrap that's sewn to the sheet counts as sheet and frays no further, and flies when its last tie goes. Scraps that are sewn only to each other fly on together.
- **A stitch comes out** by the shears, by unpicking, by Mend, or by a pull above its own strength, which is greater than that of the silk inside the border. A tap unpicks all that's left of one drag, for the nearest seam in reach.
- **There are 500 stitches,** each either sewn or on the spool. With none left, the Needle sews nothing. Stitches aren't links or threads, and the Needle never rejoins a thread or reties a crossing.

## The rules

A thread is a chain of links. Warps run lengthwise, and wefts crosswise. A cut or a snap opens the joint between two links, and a crossing ties a warp's link to a weft's. A stitch ties any two links. Time passes in steps of a sixtieth of a second.

- The sheet is whatever hangs from a pin. So a pinned scrap counts as sheet, and with no pin, all the silk flies.
- A cut in the strong border needn't run, and a border thread may withstand the hook.
- No more than one joint of silk snaps in a step.
- Mend starts a new weave, pinned at its corners, with no stitches in it.

These are **proved**, whatever the hand and the wind do. During a mending they hold of both the torn sheet and the new one.

- **The length of thread never changes.** However it's cut, torn or sewn, each of the 75 warps keeps its 160 links, and each of the 160 wefts its 75. The figures that the page is given, for the sheet and for what flies, add up to 24,000.
- **A thread snaps only above its own strength.** If a joint snaps in a step, its two links end that step further apart than their thread can bear. No strength ever changes. Whenever joints are found to be overloaded, a joint does snap. Finding them is only tested.
- **Silk flies just when no chain of threads, crossings and stitches ties it to a pin.** Nothing that flies is ever joined, tied or sewn to anything that doesn't. The proof counts a pin as holding one link, so it's only tested that the cloth round that stays on it.
- **The stitches sewn and those on the spool add up to 500,** in the weave and in the figures that the page is given.
- **Only a pressed Needle puts a stitch in,** and the Needle itself changes no thread or crossing. What its stitches then do to the silk is only tested.
- **A stitch comes out only** with the shears in the hand, with the Needle in the hand and not pressed, by Mend, or when it's stretched by more than 2.5 threads. Which stitches the shears or a tap pick is only tested.
- **A tool acts only while it's in the hand.** Without the shears nothing is cut. Without Pins, only Mend puts a pin in or takes one out. Without the hook no thread is held, though that isn't proved of the torn sheet in a mending. It isn't proved that the shears and the hook wait for a press, or for a tap to end.
- **Apart from Mend, a pin goes in or comes out only in a drag, or as the hand lifts** from a press of Pins. A press that's broken off or taken over before it's a drag leaves the same pins in, and no later lift can finish it. It's only tested that a tap or a drag does put one in, and that a press which Pins took over isn't a tap.
- **Lifting the shears from a drag cuts nothing unless it's a loop,** and then only threads and stitches that are seen to come within 20 threads of its outline. That's a loose limit, which takes in the whole of a small scrap. So it's only tested that a loop frees its scrap, and leaves it whole. Telling a drag from a tap, and measuring the distance from the outline, are only tested too.
- **No step undoes any damage.** A parted joint stays parted, and an undone crossing stays undone. Mend starts a sheet that's whole, with every crossing tied and no stitch in it. Pressed during a mending, it does nothing.
- **A crossing stays on its own warp and weft.** It slides one link at a time, and a slide undoes it only at a loose end.
- **Every link is sent to be drawn.** In each frame, the GPU is given all 24,000 and asked to draw each one. Outside a mending, each is given where it lies, joined or parted as it is, along with as many stitches as are sewn.

The proofs stop at the numbers that the page and the GPU are given. They trust the browser and the page's runtime, and don't rule out a panic. That a new weave is given 235 strengths, all above zero, is **checked at run time**, as is any index that isn't proved to be in range.

These are **only tested**:

- That an overstretched thread is measured as overloaded, and that just one snaps in each step. A plain model in referee.tests checks that, the spec's three rules, the stitches' rules, that an overstretched stitch does snap, and the figures after each step of the sea's tests. Those include snaps from the hook, a dragged pin and a flying scrap, and wild play with mendings and a changing wind.
- All motion: that a gale alone doesn't tear whole silk, that a cut runs straight and frays, that a hook puckers one line, that what flies rises and stays in sight, and what the shears, the pins, the ship, mending and the rehearsal do.
- All that a seam does in motion: where the stitches go and how many, that whole silk takes no harm, puckered or not, that a tear stops or turns, which gaps are bridged, that a zigzag closes a tear and starts no other, and that a sewn scrap stays on. So is that a stitch is stronger than the silk inside the border.
- That a standing pin keeps its cloth through cuts, loops, gusts and nudges. Like those of lacing, these tests try only some moments of the waves.
- That the shears cut every thread that meets their blades, at any pace, and that a hand takes the nearest pin.
- That a loop frees its scrap, still woven, in waves, through a seam and on flying silk. So is that finishing it keeps far closer to the loop than 20 threads, that it spares passing spray and loose threads, and that a drag isn't finished once its tool has changed. These tests try only some moments of the waves, and at some others a loop falls short.
- How the pointer and the keys become the hand: what counts as a tap, that no input is saved up and played late, and that each tool does the same by either.
- What the shaders make of a link. Run on the CPU, they give each of the 24,000 a ribbon with some area, once and in its place, in whole, torn and mending silk. On a GPU, a test finds no row or column missing from whole silk, but can't look for each link, since one may hide another.
- The rest of the picture, the page's text, and that the controls fit windows of many shapes, with short figures and long ones. Tests with a GPU look for a tear, its fringe, a pucker and its shading, flying threads and scraps, their glints, the stitches in each light, the tools, the ship and the scenery.

## Where it's stagecraft

Tears aren't scripted: they run because a snapped thread's load falls on its neighbor. But only one joint snaps in each step, so an overloaded thread may wait its turn, stretched well beyond its strength, and the border is stronger, so a tear stops or turns short of the hem. The hems' tautness, the creep that frays an edge, the feeding of thread to the hook and the pleats of a pucker are each modeled directly. A pin takes its load through friction on the cloth within ten threads, since one link couldn't bear it. Mending starts a new weave of the same links, and draws them gliding into it.

A seam's band is modeled directly too, as a limit on how far its links stretch. A link that's already taut keeps its length, unless it's near to snapping. When a seam comes out, its load falls on the silk with a jolt, which restarts a tear that it was holding. A tear has lost the threads that frayed out of it, so the hems give where it's laced, and the sheet narrows. A lace waits or slips while the threads that it pulls on are near to snapping, which include the hems, and both grains if it lies aslant. Where a tear has turned a corner, the branch needs a zigzag of its own.

## The code

It's in site/src. rules/ has the weave in whole numbers, with its proofs. silk/ moves it, and sea.stet runs that as Wasm. paint/ draws it, as flat shapes from back to front. desk.stet has the person's input, and controls.stet the buttons.

The controls use Stet's look, icons, tooltips and shortcuts. The icons have no needle, so that one is drawn here. None of its other parts has a job here.
