# Bone Turning to Stone

This is a museum exhibit that shows how a fossil forms. A visitor buries a bone, a shell or a log, and chooses the waters that seep past it for sixty million years. Their minerals replace it cell by cell, in a race with decay. Then the visitor saws it open to see what's left.

It's a web page with no server of its own. You need Stet 56 and Node 22.15 or later to build it, and a browser with WebGPU to see it. The tests also need Chromium.

## Make a first fossil

Run this in the project's folder, and open http://127.0.0.1:8080.

    stet run

1. Press "Cabinet", and then "Take it on" beside Green shell.
2. Press "Send a flood of sand" four times. Choose "Clay", and press "Send a flood of clay" twice.
3. When the lake is full, choose "Copper", move the slider to strength 3, and press "Hurry".
4. When the clock says 60 million years, press "Dig it up", and then "Let the machine do it".

Once the slice is polished, its label reads:

    Fossil shell, 60 million years
    A museum piece
    The curator accepts it
    98% kept in stone    1% rotted
    73% turned to stone soon enough to keep its finest detail.
    under 1% hollow
    Copper 100%

Those figures are for the first shell after the page loads. Each new specimen gets other layers, which may move them by a point or two.

Next time, do more by hand. Press on the lake to pour, and press on the ground to open a spring. Try the other four minerals, which each have their own color and habits, and open the ledger to see where every microgram went. Hold a press to push the saw through, rub to polish, and zoom in on the slice. "Help" lists the keys.

## The rules, and how each is checked

A rule that's **proved** holds for every input. One that's **only tested** has been tried on examples.

    stet prove   # proves the claims, in about a minute
    stet test    # runs the tests, in about half an hour

The ground is a grid of 144 by 96 cells, whose amounts are whole micrograms. The ages pass in ticks, 50 to a million years. An order is whatever a button or a key asks for. "Nature" runs the exhibit while nobody else does, and gives orders too.

### The three rules of SPEC.md

These are **proved** for as long as a specimen lasts, through any tick, any press on the picture and any order.

- **Each mineral is counted exactly.** All that has been brought in is dissolved, deposited or carried away, and nothing that was brought, deposited or carried away is ever struck off. Mineral only comes and goes with water that enters or drains from the sediment, or with a rinse. The stone in each cell is just what the books say was deposited there, and never more than the cell has room for.
- **A cell keeps its texture only if it's replaced before it decays.** It counts as copied just when all of its tissue has been replaced, which can only happen while it has some freshness left. A cell that has rotted is never copied, and a copy never rots.
- **A sealed pocket receives nothing more.** That's any part of the specimen, of any shape, whose whole border is blocked by cells that have no pores left. It stays sealed, and its amount of each mineral never changes. That amount counts dissolved and deposited together, so what's dissolved inside can still turn to stone.

Water can *reach* any cell that isn't in a sealed pocket. The *crust has closed* when the whole specimen is one.

### The burial and the ages

These are **proved**.

- Only starting again replaces the ground. That's "Start over", "Try again", "Bury another", "Take it on" or choosing another specimen. No other order changes the layers, and no order but a rinse changes what's in the ground.
- For each specimen, the water and the pace stay as they were last chosen, except when a request's ages wait (see "The curator"). No mineral but the chosen one comes in.
- No time passes at a pause, and nothing in the ground changes once the fossil is dug up.
- Every fresh cell decays on every tick, even in a sealed pocket, until the ages are over. Each has its own fixed rate. No water speeds that up, and only copper and manganese slow it, by three fifths at most.
- Tissue that's still waiting has lost between 0.8% and 10% of its freshness for each million years, and nothing rots in the first ten million.
- Each part of a tick leaves the rest alone. Letting water in changes one mineral in one cell of sediment. Draining takes from one cell of sediment, and counts it all as carried away. Seeping moves one mineral, and changes no tissue or stone. A cell's turn in the race changes no other cell.

These are **only tested**.

- Pouring and floods lay the layers. Water flows through sand and around clay, its minerals turn to stone, and hollows fill with banded agate.
- A lid of clay and copper in the water do slow decay, and the limits on a cell's rate cut none short.
- Each specimen can be won. Thin water is too slow, and brine crusts the outside shut so that the middle rots.
- The ages get the chosen strength and pass at the chosen speed, even behind Help and the ledger. A spring brings nothing at a pause.
- Three fossils that aren't rinsed match their recorded fingerprints, cell for cell.

### Rinsing

"Rinse", or R, swaps the old water for the chosen one at once. These are **proved**.

- It washes every other mineral out of each cell that water can reach. The chosen one takes their place in that cell, microgram for microgram, but only up to the chosen strength, so pure rain brings nothing. Any of the chosen mineral that's already there stays.
- A sealed pocket keeps its old water, so the ledger may still give an old mineral as dissolved.
- The books have all that's washed out as carried away, and all that takes its place as brought, which is never more.
- It takes no time. It changes no tissue or stone, nor the pace, the request or "Its waters", and it doesn't hurry a change of strength.
- It acts at any pace while the ages last, and does nothing at any other time. Nature never rinses.

It's **only tested** that the ledger and the water's color change right away at a pause, and that the button and the key only work while the ages last. Once they're over, the button is disabled and R leaves Help's list.

### The saw and the machine

"Let the machine do it", or M, has the machine saw and polish, and nature uses it too. It's **proved** that stopping it leaves the work just where it was. Until it's started again, only a press moves the saw, or polishes a slice that's under 85% done.

Digging up, sawing and polishing are otherwise **only tested**. A press on the picture stops the machine, whoever started it. So does nature's switch going off, unless that's by M or that button. Even then the fossil is lifted out, its halves part, and a slice that's 85% done has its last corners polished.

### The figures and the label

These are **proved** of the figures and words that the page is given to show.

- The ledger is this ground's, on this very tick. Dissolved and deposited are what counting cell by cell would give, and the other figures are the books' own.
- Kept, rotted, not yet stone, finest detail, hollow and the two gauges are counted from the cells on this very tick. Only copies count as kept in stone, and only those that were done while at least 40% fresh have their finest detail. "Hollow" is the share of the whole specimen that's unfilled cavity or unfilled rot, not counting pores. There's a figure for "not yet stone" just while any tissue is fresh.
- "Surface sealed" is the share of the cells beside the sediment that have no pores left. For a specimen that has a surface, it's 100% just when the crust has closed.
- A mineral's share is its part of all that's deposited, or 0% while that's nothing. The label lists each deposited mineral once, with the largest share first. Shares that round to the same figure go in the panel's order.
- Each of these percentages is rounded down. One that's above nothing and below 1% reads "under 1%", except for freshness and the sealed surface, which read 0%.
- The grade is "Unfinished" just when under 80% is kept, and more cells are still fresh than have rotted. It's never "A ghost" or "Mostly lost" unless over a quarter has rotted.

Where the other grades begin is **only tested**. So are the clock, the age on the label, "Its waters", that every label gives "hollow", and that the race bar's stone has the minerals' colors in proportion.

### The advice

On every tick of the ages, the line of advice is **proved** to be the first of these that applies. Strength and mineral here are the chosen ones, whatever has arrived so far or comes from a spring.

1. The ages are waiting, and it reads "Choose the first water, then press Play."
2. The ages are over.
3. The crust has closed.
4. The water can reach some fresh tissue, and it gives the first of these tips that applies.
   - The water is too strong, which is from strength 4 for calcite and copper, and from 5 for the others. It "will crust the outside" while under 20% of the surface is sealed, and from 20% "a crust is sealing" it.
   - The water is too thin, which is under strength 3.
   - Rot is close, if the mineral isn't copper and the water can reach a fresh cell that's under 35% fresh.
   - Changing the water changes the color.
5. The water can reach a hollow that isn't full, and can still fill it.
6. There's nothing left for the water to fill.

It's **only tested** that the slider calls a water strong from the same strength as the tip does.

### The curator

The curator has six requests, each with a place in the cabinet. A bare figure here means "at least".

| Request | Its conditions |
|-|-|
| Green shell | 90% kept, and 70% copper |
| Three-color log | 90% kept, and 20% each of silica, iron and copper |
| Rainbow shell | 90% kept, and 10% of each mineral |
| Geode bone | 80% kept, 10% hollow, and the crust closed |
| Agate log | 75% rotted, and under 25% hollow |
| Flawless bone | 82% with its finest detail |

These are **proved**.

- "Take it on" starts again with the request's specimen, and "Start over" and "Try again" keep the request. It lasts until "Give it up", "Bury another", another specimen or another request ends it. Nature taking over ends it too, unless the fossil has been dug up. Nature never takes one on.
- If a request is on when the lake fills, the pace changes to "Pause", and the ages wait before any time has passed. Only an order to play or to hurry starts them, so choosing a water or giving the request up doesn't.
- A condition is met just when the specimen meets it on this very tick, rinsed or not, and the share beside it is that tick's too.
- There's a verdict just when a fossil on a request has been polished, so giving the request up takes the verdict off the bench's label. A fossil is accepted just when it meets every condition.
- The cabinet only holds fossils that were accepted. One that's offered takes its request's place just when it's accepted, and replaces any that was there. Every other place stays as it was, and none is ever emptied.

These are **only tested**.

- Each request is for the specimen in its name, has the right words for its targets and its crust, and can be met by following its hint.
- With no request on, the ages start by themselves. While they wait, every control works, and waiting changes nothing in the fossil. Nature starts them if it takes over.
- A fossil is offered to the cabinet as its polishing ends. It stays until it's replaced or the page is reloaded, even if the request is then given up.
- A fossil on show has the slice, the label and the ledger that it had on the bench, and looking at it changes nothing in it.
- While the cabinet is open, the present specimen stands still, even under nature, and no key or press acts on it.

### Nature

Nature comes back after 3 minutes without use, and there's a notice for the last 15 seconds. It's **proved** that the wait ends just when 3 minutes have passed in a visible tab since the last use that the page heard, and never while a press is held. The notice is proved to be due for just those seconds.

These are **only tested**.

- Nature makes one fossil after another, until a visitor switches it off, gives an order, presses on the picture or zooms in on the bench's slice. Opening a dialog doesn't switch it off.
- A use is a press, a key, the wheel or a movement of the pointer, anywhere on the page, and any use removes the notice. A held press is a finger, the main button or Space.
- When nature comes back, its switch shows on, any dialog closes and the zoom goes back out. It goes on from where things stand.
- If nature is already on, there's only a notice when a dialog has been left open, and that's then closed.

Uses by a screen reader, and by a finger that's scrolling, are listened for but not tested.

### The controls and the layout

These are all **only tested**.

- A mouse, fingers and the keys can each press on the picture. Of several fingers, the first one down leads.
- Holding W or S goes on stepping the strength. No other key changes the water or the pace as it repeats, so P switches once for each press.
- The longest request, every control, Help, the ledger and the cabinet fit in 1280 by 720 without scrolling, with a mouse or a touch screen. No control is smaller there for a finger. The tests' scroll bars take up no room, so those that do were tried by hand.
- The panel goes under the picture in any window up to 560 pixels wide. The request is clear of the picture on five sizes of phone, and on a short one it scrolls with the panel.
- In windows from 320 by 240 up, the advice is clear of the zoom buttons, and the notice is clear of the advice, the controls and a dialog. In a narrow one, the notice covers the clock.
- In those windows every dialog opens at its top, with its title showing. The keys reach both ends of Help, the ledger and the cabinet.

### The picture

It's **proved** that a cell is marked as a copy just when all of its tissue has been replaced, and as rotted just when it has rotted. Sending that to the GPU and shading it are **only tested**, on a software GPU, and so are these.

- Each kind of thing has its color, and partly replaced tissue looks like tissue and not like stone. The picture blends neighboring cells, so it follows them only to within a cell or so.
- The picture is up to two ticks behind while the ages pass, and up to date at a pause and on the bench. It comes back after a lost GPU, in the cabinet too.
- For each specimen and mineral, a copy shows less fine detail the later it was made, and none at 5% fresh. A zoomed slice of a log that was copied fresh is over twice as rough, from pixel to pixel, as one that was copied late.
- Crystals jut out from the edge of the agate, in a bone whose marrow has begun to fill.

### Where the proofs stop

The proofs cover what an order does, and how the figures, the advice and the verdict are worked out. That each button, key and switch sends the right order, telling which stage the exhibit is at, and putting the results on the screen are only tested. Nor is it proved that the page never stops: overflow, and any bound or `require` that the compiler hasn't proved, are **checked at run time**. The prover assumes that GPUs behave as Stet's model of them says.

## Its limits

- It hasn't been run on a real GPU.
- The minerals' habits are tuned for play, and aren't real chemistry.
- Mineral may pile up beyond the chosen strength beside a crust, since the flow lags behind the cells that seal. Iron at strength 3 reaches nearly six times its dose beside a log.
- "Its waters" shows only the water that began each million years, so it leaves out springs and shorter spells.
- The tips keep their rules on a request that wants a crust or rot, so they may advise against its hint.
- "Start over", "Bury another" and "Dig it up" don't ask first.
- A press may outlast the main button while another button is down.
- Steps of strength within one frame may count as one.
- The clouds and the waves skip once in about 52 minutes, as their clock starts again.

## The code

The code is in site/src, and the styles are in site/style.css. There are no images, since a shader works out every shape and texture. AGENTS.md says where tests go.

| Part | Files |
|-|-|
| The ground | cell, stock and ground keep the three rules, over grid and mineral. reach finds what the water can get to. |
| The simulation | exhibit runs the three stages, which are burial, ages and bench. specimen and bed make the cells by way of grave. aquifer proposes the flow, survey counts the cells, and nature plays the visitor. |
| The curator | request has the six requests, makeup has the minerals' shares, and cabinet keeps the fossils that are accepted. |
| What the claims mean | pocket defines a sealed pocket, and changes says what an order or a step may change. promises says what the ledger, the figures and the advice mean, and standards does that for the requests. |
| The picture | picture draws the cutaway (landscape, earth, groundwater) or the workshop (saw, slab), and slice draws the cabinet's fossils. stone and grain shade the specimen, whose cells they read from remains, and hollows lays out the bands of agate. colors, shapes and field are the shaders' tools, and phase keeps their clocks small. device finds the GPU. |
| The page | app has the frame loop, and trades orders and reports with the views through desk, which also knows whether nature is on. attendant listens for use, and brings nature back when lull says that it's time. advice and wording turn a report into words. |
| The views | stage has the canvas, and shares lens with the cabinet's close-up. panel holds soaking and finishing, and commission has the request and its verdict. The dialogs are ledger, showcase (the cabinet) and Help, which is in keys. heading is their title. |

Some code is there to check other code, such as the files under "What the claims mean" and `Survey.counts`. Never merge it with what it checks, since one slip would then change both. Keep the exhibit and the cabinet out of vars, which would slow every tick.

The page uses Stet's look, icons, dialog, shortcuts, data_table and zoomable. It leaves out tabs, since the stages come in order and can't be chosen. It leaves out toasts, since the advice and the notice describe a state, and should stay just while that lasts. It leaves out tooltips, since every control has its words beside it, or is the picture that it opens.
