# A Sea of Silk

A toy theater whose ocean is a sheet of blue silk, woven from 235 separate threads that can slide where they cross. Wind billows it, a paper ship rides it, and the lights go from sunset to moonlight to dawn. An unseen designer rehearses on it until you take over.

- **Gust** (key 1) sweeps wind beneath the silk, and scatters the spray.
- **Hook** (2) draws out one thread and puckers its whole line. Pull too far, and it snaps.
- **Shears** (3) make a small cut with a tap, which in taut silk runs into a long, fringed tear. Drag to cut out a scrap. Loose scraps and threads fly off as spray, and the ship sinks if it sails into a hole.
- **Pins** (4) can be moved, pulled out or added. With none left, the whole sheet flies.
- **Wind** goes from a calm to a gale, **Mend** weaves every link back, and **Rehearse** hands the stage back to the designer.

It needs a browser that has WebGPU.

    stet run      # serves it at http://127.0.0.1:8080
    stet prove    # proves the rules
    stet test     # runs the tests, which take a few minutes

## The rules

A thread is a chain of links. A cut or a snap opens the joint between two links, and a crossing ties a lengthwise link to a crosswise one. The sheet is whatever hangs together with a pin.

These are **proved**:

- **The length of thread never changes.** However it's cut or torn, the pieces in the sheet and the pieces that fly add up to 24,000 links. The page shows that count.
- **A thread snaps only above its own strength.** When a joint is pulled, it snaps exactly if the tension is more than its thread's strength, and no other joint changes. Cutting, pulling and sliding never change a strength. Neither the cloth's motion nor the hook ever cuts a thread.
- **A scrap flies only when no crossing ties it to the sheet.** Nothing that flies is ever joined or tied to anything that doesn't. When scraps are released, no pinned link flies, and every scrap that has no pin and no tie does.
- **A crossing slides along its thread one link at a time,** and a slide undoes it only at a loose end.

These are **only tested**:

- That the tension which snaps a thread is its real stretch, and that scraps are released, with the right pins, as the silk moves.
- All motion: that a gale alone doesn't tear whole silk, that a cut runs straight and frays, that a hook puckers one line, that spray stays in sight, and what the pins, the ship, mending and the rehearsal do.
- The picture and the page's text. Tests with a GPU look for the silk, a tear, its fringe, a pucker, flying threads and scraps, the tools, the ship and the scenery. None looks for the glints on the spray, the wires or the lighthouse's beam.

## Where it's stagecraft

Tears aren't scripted: they run because a snapped thread's load falls on its neighbor. But only one joint snaps in each step, so an overloaded thread may wait its turn, and the border is stronger, so a tear stops or turns short of the hem. The hems' tautness, the creep that frays an edge, the feeding of thread to the hook and the pleats of a pucker are each modeled directly. Mending starts a new weave of the same links, and draws them gliding into it.

## The code

It's in site/src. rules/ has the weave in whole numbers, with its proofs. silk/ moves it, and sea.stet runs that as Wasm. paint/ draws it, as flat shapes from back to front. desk.stet has the person's input, and controls.stet the buttons.

The controls use Stet's look, icons, tooltips and shortcuts. None of its other parts has a job here.
