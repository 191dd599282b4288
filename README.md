# Bone Turning to Stone

A museum exhibit in the browser, drawn by WebGPU. Bury a bone, a shell or a log, and choose the waters that seep past it for sixty million years. Their minerals replace it cell by cell, in a race with decay. Then saw it open and see what's left.

- **Bury it.** Press on the lake to pour sand or clay, or send floods. Sand lets the water in, and a lid of clay keeps the air out and slows the rot.
- **Soak it.** Choose among five minerals, each with its own color and habits, and set the water's strength. Thin water is too slow. Strong water crusts the outside shut, and the middle rots. Hollows fill with banded agate. Press on the ground to open a spring, and open the ledger to see where every microgram went.
- **Saw it.** Hold to push the saw through, rub to polish, and zoom in on the slice.

Left alone, it runs itself, with one specimen after another. Help lists the keys.

    stet run     # builds it, and serves it at http://127.0.0.1:8080
    stet prove   # proves the claims
    stet test    # runs the tests, some of which need Chromium and take a few minutes

## Its rules

The ground is a grid of 144 by 96 cells, whose amounts are whole numbers. Other modules can only change it through the methods in ground.stet, and these are **proved** of all of those, whatever they're passed:

- **Each mineral is counted exactly.** All that has been brought in is dissolved, deposited or carried away, and the figures that are handed to the ledger are those sums. Seeping and depositing bring in nothing and carry away nothing. The stone in each cell is just what the books say was deposited there, and never more than the cell has room for.
- **A cell keeps its texture only if it's replaced before it decays.** It counts as copied exactly when all of its tissue has been replaced, and that can only happen while it has some freshness left. A cell that has rotted is never copied, and a copy never rots. No water slows decay by more than three fifths.
- **A sealed pocket receives nothing more.** Take any set of the specimen's cells, of any shape, that has a cell with no pores left on one side or the other all along its border. It stays sealed, and the amount of each mineral in it never changes.

The line of advice is **proved** to be true on every tick of the ages. The water can reach any cell that isn't in a sealed pocket, and the line is the first of these that applies:

- The ages are over.
- The crust has closed, if the water can reach no part of the specimen. It then stays closed, and the amount of each mineral in the specimen never changes. That counts what's dissolved inside, which can still turn to stone.
- A tip about the water, if it can reach some fresh tissue.
- The water can still fill hollows, if it can reach one that isn't full.
- There's nothing left for it to fill.

These are **only tested**:

- That minerals move at all, and that the water flows through sand and around clay.
- That every cell is given its turn to decay, and that clay and copper slow that.
- The balance of the race: each specimen can be won, thin water loses, and brine seals.
- Which tip is given, out of crust, rot, thin water and color.
- The percentages in the panel, and that it says "Surface sealed 100%" just when the crust has closed.
- The burial, the saw, the polishing, and running by itself.
- That the advice is clear of the zoom buttons, in sixty windows from 320 pixels wide up. To leave them room, the panel goes under the picture in any window up to 560 wide.
- The page's text and the picture. Tests open the page on a software GPU, read the ledger and the panel, and look for each kind of thing by its color. The picture blends neighboring cells, so it follows them only to within a cell or so.

No test looks at the crystals, the lamp's reflection or how sharp the fine detail is. It hasn't been run on a real GPU. The minerals' habits are tuned for play, and aren't real chemistry.

## The code

It's all in site/src. There are no images: every shape and texture is worked out by a shader.

| Part | Files |
|-|-|
| The proved rules | cell, stock, ground, pocket and reach, over grid and mineral. promises says what each line of advice means |
| The simulation | exhibit runs the three stages, which are burial, ages and bench. specimen and bed make the cells by way of grave, aquifer proposes the flow, survey counts, and nature plays the visitor |
| The picture | picture draws the cutaway (landscape, earth, groundwater) or the workshop (saw, slab). Both show the specimen by stone and grain, which read its cells from remains |
| The page | app has the frame loop, and trades orders and reports with the views through desk. The views are stage, panel, soaking, finishing, ledger and keys |

The page uses Stet's look, icons, dialog, shortcuts, data_table and zoomable. It leaves out tabs, since the stages come in order and can't be chosen; toasts, since the advice describes a state and should stay while that lasts; and tooltips, since every control has its words beside it.
