# Reviews

## 2027-01-08, at 3884d27

I drove the sea through about a thousand scripted runs in a native build, and saw each bug below on the page too, in a test's tab. Pixels are those of a 736 by 460 window. "The oval" is the ticket's: 28 threads by 20, centered at (408, 268), and begun at its right end.

### Bugs, worst first

1. **A pin doesn't hold its scrap.**
   - **Input:** In a calm, tap the oval's center with Pins, and wait a second. Cut clockwise round the oval in three quarters of a second, and lift five threads short.
   - **Right answer:** The scrap stays, and counts as sheet. README.md says that it flies "unless a pin holds it", and that "a pinned scrap counts as sheet".
   - **What it did:** The page showed 1,223 links flying. The scrap went up into the sky, and left the pin standing in an empty hole. Over two sizes of loop, two paces and six moments of the waves, the scrap flew in 17 of 18 runs in a calm, and in 17 of 18 at wind 60. In all but one of those, the pin kept a single link. The test of this rule cuts still silk, which the page never has.

2. **At wind 60, which is the wind that the page opens with, a loop can free too little, or no scrap at all.**
   - **Input A:** Open the page, press 3, and wait 1.2 seconds. Cut a circle 12 threads (48 pixels) across, centered at (408, 268), clockwise from its right end in three quarters of a second. Lift where it began.
   - **Right answer:** That's a loop, so a woven scrap flies within half a second. Some 200 links lie inside it as it begins, and at other moments of the waves it frees up to 370.
   - **What it did:** It tore a hole, and 33 links flew. At 4 of 20 moments of the waves, under 30 flew, and at most 8 of those were woven.
   - **Input B:** Open the page, press 3, and wait 2.4 seconds. Cut clockwise round the oval in two seconds, and lift five threads short.
   - **Right answer:** This is the ticket's case 2, so at least 800 links fly, with the center's silk among them and still woven.
   - **What it did:** 743 flew. The case failed in 9 of 120 runs at wind 60: seven freed under 800, one left the center in the sheet, and one frayed it. It held in all 120 runs in a calm and at wind 30. README.md allows for a smaller scrap, but the ticket says "however the waves have moved the silk meanwhile".

3. **A canceled touch puts a pin in.**
   - **Input:** With Pins, touch the silk at (368, 268) without moving, and have the browser cancel the touch.
   - **Right answer:** Nothing changes. A tap is what puts in a pin, and README.md says that "a tap takes effect as the hand lifts, so a press that's broken off, as by an incoming call, isn't one".
   - **What it did:** A fifth pin went in, and stayed. With the four corner pins pulled first, a canceled touch at (368, 240) took the page from 24,000 flying to 24,000 in the sheet, and a thread snapped.

### For the owner to decide

- **Should a slow loop's scrap be cloth?** The ticket says "still woven" and "at any pace". Cut in five seconds at wind 60, the oval frees about 700 to 1,330 links, but only 80 to 490 of them are woven. Case 7's keys, at four presses a second, free 105 to 166 woven links in a calm, of the 800 that the path surrounds, and as few as 4 at wind 60. README.md says only that the scrap can be smaller.
- **Should a loop on flying silk always free something?** Pull the four pins, wait half a second, and cut the oval round the sheet's middle in two seconds. The silk rises away from the blades, and all 24,000 links stay in one piece, in a calm and at wind 60.
- **Is 20 threads near enough to count as "along that loop"?** In a gale, with a corner or two unpinned, a lift cut a thread 14 threads from the hand's path. On whole, pinned silk the furthest was 6.
- **Should Mend wait for a lost GPU?** Pressed while the GPU is away, it does nothing at first, and wipes the stage when that's back. The tools' presses are dropped then.

### What held

- Loops of four sizes, drawn in 0.75 to 10 seconds at winds 0, 60 and 100, and 240 random loops on silk that was torn, laced, sewn, hooked or partly unpinned. Of those 240, none left more than 21 woven links from well inside it in the sheet. Case 3 held at 16 moments of the waves.
- Sixty slanting seams each stopped a tear, at winds 30 and 60. Sixty random sewings of whole silk did no harm in a gale, and nor did unpicking, gusts, a fifth pin or 96 mendings in a gale.
- Twenty-four runs of 70 random strokes, with every tool, broken-off presses and points far off the stage, gave no panic.
- On the page, a drag that's let go over a button ends there, and a tool's key works from the wind's slider.

I didn't try a real GPU, a real touch screen or a screen reader, and didn't run the gate.

## 2027-01-08, at a5d42ae

The review above was mostly of loops, so this one is of lacing, the hook, the rehearsal, long runs and the controls. Its three bugs are still open. I made about 900 scripted runs in a native build, and saw each bug below on the page too. Pixels are those of a 736 by 460 window, unless another is named.

### Bugs, worst first

1. **Lacing a tear can rip a second one, as long as the first.**
   - **Input:** Open the page, wait 50 ms, press 3, set the wind to 30, and wait 3.9 seconds. Tap (368, 268), wait five seconds, and press 5. Press at (104, 212), and zigzag between y = 212 and y = 324 to (632, 212). Each of the 44 legs goes 12 pixels to the right, in eight even moves, one to a frame. Lift, and wait ten seconds.
   - **Right answer:** The tear closes, apart from the branch at its left end, and the cloth beside it stays whole. README.md says that a zigzag laces a tear shut, and that "a lace waits or slips while the threads that it pulls on are near to snapping". The Needle's ticket (ab3aef5) asks in its case 4 that the sea then look closed.
   - **What it did:** After the hand had lifted, a new tear opened in front of the stitches, and ran the length of the sheet. Another 128 crosswise threads snapped, and the page went from 401 threads to 534. With no zigzag, no more crosswise threads snap, and it ends at 404.
   - **How often:** In 2 of 162 runs at wind 30, and 5 of 246 at wind 60. That includes 3 of 38 at wind 60 in which the zigzag followed the tear's edges, as the tests' does. To see it at wind 60, leave the wind alone, and wait 5.6 seconds instead of 3.9. The page goes from 459 threads to 595. Both tears that I looked at had turned a corner at one end.

2. **Sewing along a pucker snaps its thread.**
   - **Input:** Open the page, press 2, set the wind to 0, and wait four seconds. Drag from (308, 288) up to (308, 208) in a second and a half, lift, and wait two seconds. The page shows 235 threads. Press 5, and drag from (88, 288) to (648, 288) in a second.
   - **Right answer:** It still shows 235 threads. Nothing was cut or torn, and README.md says that "sewing whole silk damages nothing", and that a seam takes load off the silk in its band.
   - **What it did:** The puckered thread snapped in five places as the needle passed, and the page showed 240 threads.
   - **How often:** In 20 of 30 runs, with puckers of five sizes along either grain, at winds 0, 30 and 60. With no seam, it snapped in none of the 30. No tear ran from it.

3. **In a window 480 pixels wide, the wind's slider shrinks as the silk tears.**
   - **Input:** In a 480 by 320 window, press 3, tap the middle of the sheet, and wait ten seconds.
   - **Right answer:** The slider stays wide enough to drag. The test of the controls asks for 48 pixels in this very window, but only with the opening figures.
   - **What it did:** It went from 49 pixels to 31, about half of which is its thumb. With 8,263 links flying, 1,987 threads and 201 stitches, it was 14 pixels wide, at heights from 320 to 500. At the 17 other widths that I tried, from 320 to 1,400, the controls still fit.

### For the owner to decide

- **Should a finger have more room to tap?** On a phone 390 pixels wide, a touch that drifts 4 pixels is a drag. On a pin it leaves the pin in, and on a seam it doesn't unpick. At 5 pixels it sews another stitch. I saw this with Chromium's emulated touches, and a real phone may filter some drift.
- **Should Rehearse say that it wipes the stage?** It's beside Mend, and its tip says only "Sit back, and watch the designer play". One click mends away every seam and tear, and resets the wind. A second click doesn't bring them back, and README.md doesn't mention it.

I saw these three only in the native build:

- **Should the ship sink in a tear that's laced shut?** It goes right under there, though the edges overlap, and comes up beyond the seam.
- **Should the rehearsal's last act always work?** In 2 of 72 performances, "A zigzag laces it shut" left a gap of 28 threads, and closed only about an eighth of the tear. A page that's left alone got it right in each of its first 12.
- **May Gust tear whole silk in a gale?** Twelve brisk sweeps to and fro did in 1 of 4 runs at wind 100, and in none at 0 or 60.

### What held

- A tap ran into a straight tear of over 120 threads in all 24 tries. The hook snapped only its own thread, and moved nothing in a seam's band.
- In 40 runs at wind 60, no tear along either grain got through a seam. One stitch across a tear bridged it in all 24 tries. Twelve scraps that were sewn on stayed on through half a minute of gale. The ticket's case 5 held at eight moments of the waves.
- Sewing slack or flying silk harmed nothing. Nor did 11 minutes of gale, or a gale with the waves' clock set days ahead. With 500 stitches in, or the silk in 8,000 pieces, a step took at most half as long again as usual.
- In Chromium itself, with a software GPU, a release outside the window ended its drag, and a right click during one left no press stuck. Windows from 1 by 1 to 9,000 by 40 did no harm.

I didn't try a real GPU, a real touch screen or a screen reader, and didn't run the gate.
