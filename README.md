# One Good Thump

In this repair shop, static is just a picture that has come loose. Twelve televisions stand on sagging shelves, and each one's picture is 3,072 colored grains, most of them lying in dunes at the bottom of the screen. Thump a set and its grains leap, and those that pass near their proper place catch and hold. But the shock runs along the shelf.

It's written in Stet, and needs a browser that has WebGPU.

    stet run      # serves it at http://127.0.0.1:8080
    stet test     # needs Chromium, for the tests that look at the picture
    stet prove

## What you can do

Point at a set, and the repairman rides his ladder to it. Press to wind him up, and let go to land the blow. Or use the arrow keys, with 1, 2 and 3.

- **A tap** is a click. It's slow work, and harms nothing.
- **A thump** takes up to a second. Three good ones raise about half a picture, and shake scraps out of its neighbors. His hand steadies the set that he hits.
- **A wallop** takes longer. It throws scraps into the next set, where they swirl and sink. Strike that set, and they hop toward their own.

He lands nearly four blows a second at most, and ignores any that's asked for while three are waiting. So of 20 clicks at six a second he lands 15, and he stops soon after you do.

Each blow on a set improves its loose grains' aim, most of all under the fist. Once a picture is whole, it starts to play.

**Gravity** changes how high grains leap and how fast they fall. **Springiness** changes how far a shock carries. **Cling** changes how near a grain has to pass, and how hard it is to shake free.

Leave him for ten seconds and he works alone. He mends the wall in about six minutes, admires it, and gives it one more for luck. There are switches for that, for a close-up and for sound.

## The rules

The rules are in site/src/rules, and keep their state in whole numbers. These are proved:

- **No grain is ever lost.** There are always 36,864. Each is inside a screen or on its way between two, which its type ensures.
- **Every grain keeps its color and has exactly one home,** which no other grain shares. A grain can only be held in its own set.
- **Shocks weaken with distance.** Of two spots, the one that's farther from the blow through the wood feels less of it, if the nearer feels any. Measuring that distance, along planks and uprights, is only tested.
- **A grain that's leaping from a heap, or falling, catches if a tick finds it within reach of its home.** No other grain catches.
- **Taps never shake a grain free,** however many overlap. Only a jolt that's harder than any thump can take a grain farther from its own set.
- **Patient tapping always brings every picture back.** Start from any state of the wall, with the sliders anywhere, and leave them there. Let it settle, and then give each set in turn the same tap, waiting for the grains each time. Within 30 rounds, every grain is held at its home. patience.stet proves that of the same `strike` and `tick` that the page runs.

These are only tested:

- How much a blow raises, shakes free or throws, and what each slider does.
- That each dune is as deep as the grains in it.
- That the repairman lands the blows he's asked for, and that he mends the wall alone with the sliders at their middles.
- What the page shows. app.tests reads its text, and looks in the picture for heaps, held grains, flying scraps, cabinets, shelves, shocks, the repairman, his gauge and the cat.

The sound is only checked to run without an error. The page has only been run on Chromium's software GPU.

## The code

| In site/src | |
|-|-|
| rules/ | Grains, dunes and shocks. Start with wall.stet, and then grain.stet |
| world.stet, scene.stet | One ticks everything, and the other draws it |
| art/ | The flat shapes and letters that everything is painted with. There are no images |
| programs/ | The twelve pictures |
| shop/, repairman/ | The furniture and the man |
| app.stet, page/ | The page, its controls and its sound |

The grains move on the CPU, and the GPU only draws. So if a browser takes its GPU away, the shop waits and loses nothing.

The page uses Stet's look and its shortcuts widget, with the browser's own sliders and switches. It has no tables, dialogs or menus for the other parts to serve.
