# Reviews

## 2027-01-08, at 3884d27

I drove the sea through about a thousand scripted runs in a native build, and saw each bug below on the page too, in a test's tab. Pixels are those of a 736 by 460 window. "The oval" is the ticket's: 28 threads by 20, centered at (408, 268), and begun at its right end.

### Bugs, worst first

1. **A pin doesn't hold its scrap.**
   - **Input:** In a calm, tap the oval's center with Pins, and wait a second. Cut clockwise round the oval in three quarters of a second, and lift five threads short.
   - **Right answer:** The scrap stays, and counts as sheet. README.md says that it flies "unless a pin holds it", and that "a pinned scrap counts as sheet".
   - **What it did:** The page showed 1,223 links flying. The scrap went up into the sky, and left the pin standing in an empty hole. Over two sizes of loop, two paces and six moments of the waves, the scrap flew in 17 of 18 runs in a calm, and in 17 of 18 at wind 60. In all but one of those, the pin kept a single link. The test of this rule cuts still silk, which the page never has.

2. **At wind 60, which is the wind that the page opens with, a loop can free too little, or no scrap at all.**
   - **Input A:** Open the page, press 3, and wait 1.2 seconds. Cut a circle 12 threads (48 pixels) across, centered at (408, 268), clockwise from its right end in three quarters of a second. Lift where it began.
   - **Right answer:** That's a loop, so a woven scrap flies within half a second. Some 200 links lie inside it as it begins, and at other moments of the waves it frees up to 370.
   - **What it did:** It tore a hole, and 33 links flew. At 4 of 20 moments of the waves, under 30 flew, and at most 8 of those were woven.
   - **Input B:** Open the page, press 3, and wait 2.4 seconds. Cut clockwise round the oval in two seconds, and lift five threads short.
   - **Right answer:** This is the ticket's case 2, so at least 800 links fly, with the center's silk among them and still woven.
   - **What it did:** 743 flew. The case failed in 9 of 120 runs at wind 60: seven freed under 800, one left the center in the sheet, and one frayed it. It held in all 120 runs in a calm and at wind 30. README.md allows for a smaller scrap, but the ticket says "however the waves have moved the silk meanwhile".

3. **A canceled touch puts a pin in.**
   - **Input:** With Pins, touch the silk at (368, 268) without moving, and have the browser cancel the touch.
   - **Right answer:** Nothing changes. A tap is what puts in a pin, and README.md says that "a tap takes effect as the hand lifts, so a press that's broken off, as by an incoming call, isn't one".
   - **What it did:** A fifth pin went in, and stayed. With the four corner pins pulled first, a canceled touch at (368, 240) took the page from 24,000 flying to 24,000 in the sheet, and a thread snapped.

### For the owner to decide

- **Should a slow loop's scrap be cloth?** The ticket says "still woven" and "at any pace". Cut in five seconds at wind 60, the oval frees about 700 to 1,330 links, but only 80 to 490 of them are woven. Case 7's keys, at four presses a second, free 105 to 166 woven links in a calm, of the 800 that the path surrounds, and as few as 4 at wind 60. README.md says only that the scrap can be smaller.
- **Should a loop on flying silk always free something?** Pull the four pins, wait half a second, and cut the oval round the sheet's middle in two seconds. The silk rises away from the blades, and all 24,000 links stay in one piece, in a calm and at wind 60.
- **Is 20 threads near enough to count as "along that loop"?** In a gale, with a corner or two unpinned, a lift cut a thread 14 threads from the hand's path. On whole, pinned silk the furthest was 6.
- **Should Mend wait for a lost GPU?** Pressed while the GPU is away, it does nothing at first, and wipes the stage when that's back. The tools' presses are dropped then.

### What held

- Loops of four sizes, drawn in 0.75 to 10 seconds at winds 0, 60 and 100, and 240 random loops on silk that was torn, laced, sewn, hooked or partly unpinned. Of those 240, none left more than 21 woven links from well inside it in the sheet. Case 3 held at 16 moments of the waves.
- Sixty slanting seams each stopped a tear, at winds 30 and 60. Sixty random sewings of whole silk did no harm in a gale, and nor did unpicking, gusts, a fifth pin or 96 mendings in a gale.
- Twenty-four runs of 70 random strokes, with every tool, broken-off presses and points far off the stage, gave no panic.
- On the page, a drag that's let go over a button ends there, and a tool's key works from the wind's slider.

I didn't try a real GPU, a real touch screen or a screen reader, and didn't run the gate.
