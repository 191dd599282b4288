# Bone Turning to Stone

A museum exhibit in the browser, drawn by WebGPU. Bury a bone, a shell or a log, and choose the waters that seep past it for sixty million years. Their minerals replace it cell by cell, in a race with decay. Then saw it open and see what's left.

- **Bury it.** Press on the lake to pour sand or clay, or send floods. Sand lets the water in, and a lid of clay keeps the air out and slows the rot.
- **Soak it.** Choose among five minerals, each with its own color and habits, and set the water's strength. Thin water is too slow. Strong water crusts the outside shut, and the middle rots. Hollows fill with banded agate. Rinse to swap the old water for the new at once, press on the ground to open a spring, and open the ledger to see where every microgram went.
- **Saw it.** Hold to push the saw through, rub to polish, and zoom in on the slice.
- **Show it.** The curator has six requests, each with a place in the cabinet. Take one on, meet its conditions, and your fossil goes on show.

It runs itself, with one specimen after another, until a visitor gives an order or presses on the picture. Help lists the keys, which can press on the picture too. P switches once for each press, however long it's held, and holding W or S goes on stepping the strength. Of several fingers, the first one down leads. The clouds and the waves skip once in about 52 minutes, as their clock starts again.

Nature comes back after 3 minutes with no press, key, wheel or pointer movement anywhere on the page, and goes on from where things stand. Its switch shows on, any dialog closes, and the zoom goes back out. A held press counts as use, and time in a hidden tab doesn't count. For the last 15 seconds there's a notice, which any use removes. A held press is a finger, the main button or Space. If nature is already on, there's only a notice when a dialog has been left open, and that's then closed.

    stet run     # builds it, and serves it at http://127.0.0.1:8080
    stet prove   # proves the claims
    stet test    # runs the tests, some of which need Chromium and take a few minutes

## Rinsing

"Rinse", or R, washes the other minerals out of the water at once, in the sand, the clay and the specimen. The chosen mineral takes their place in the same cell, microgram for microgram, but only until that cell's water has the chosen strength of it. So pure rain brings nothing. Any of the chosen mineral that's already there stays, and a change of strength arrives as slowly as ever.

- **It can't reach a sealed pocket,** which keeps its old water.
- **The ledger** gives what's washed out as carried away, and what takes its place as brought.
- **It takes no time,** and changes no tissue and no stone. It works at any pace, and at a pause the ledger and the water's color change right away.
- **It's only offered while the ages last.** Once they're over the button is disabled, and R does nothing and leaves Help's list. Like any order, it switches nature off. Nature never rinses.
- **A rinsed fossil** can meet a request like any other.

## The machine

"Let the machine do it", or M, has it saw and polish, and nature uses it too. A press on the picture stops it, whoever started it. So does nature's switch going off, unless that's by M or that button. The work stays where it was. The fossil is still lifted out, its halves still part, and a slice that's 85% polished still has its last corners done.

## The curator's cabinet

A mineral's share is its part of all that the ledger gives as deposited, or 0% while that's nothing. "Hollow" is the share of the whole specimen that's unfilled cavity or unfilled rot, not counting pores. Both are rounded down. Every label gives "hollow" and each deposited mineral, with the largest share first. Shares that round to the same figure are a tie, and go in the panel's order. The race bar's stone has the minerals' colors, in proportion.

| Request | Its conditions, where a bare figure means "at least" |
|-|-|
| Green shell | 90% kept, and 70% copper |
| Three-color log | 90% kept, and 20% each of silica, iron and copper |
| Rainbow shell | 90% kept, and 10% of each mineral |
| Geode bone | 80% kept, 10% hollow, and the crust closed |
| Agate log | 75% rotted, and under 25% hollow |
| Flawless bone | 82% with its finest detail |

- **"Take it on"** starts over with the request's specimen. "Start over" and "Try again" keep the request. "Give it up", another specimen, "Bury another" and another request end it. So does nature taking over, by its switch or after 3 minutes, unless the fossil has been dug up. Nature never takes one on.
- **The ages wait** at their very start, at "Pause", if a request is on when the lake fills. The advice reads "Choose the first water, then press Play." until "Play" or "Hurry" is chosen, or nature takes over. Every control works meanwhile, and neither a water nor giving the request up starts them. With no request on when the lake fills, they start by themselves.
- **The verdict** goes by the fossil as it was dug up, and comes when the polishing is finished. One that meets every condition takes its request's place, replacing any earlier one. Giving the request up after that takes the verdict off the bench's label, and leaves the cabinet as it is.
- **On show,** a fossil has the slice, the label and the ledger that it had on the bench. It stays until it's replaced or the page is reloaded.
- **While the cabinet is open,** the present specimen stands still, even under nature, and no key or press acts on it. Opening it doesn't switch nature off, and it closes after 3 minutes without use, as any dialog does.

## Its limits

The owner has decided to keep these.

- Mineral may pile up beyond the chosen strength beside a crust, since the flow lags behind the cells that seal. Iron at strength 3 reaches nearly six times its dose beside a log. The books still balance.
- Start over, Bury another and Dig it up don't ask first.
- "Its waters" shows only the water that began each million years, so it leaves out springs and shorter spells.
- A closed specimen's amount of each mineral counts dissolved and deposited together. What's dissolved inside can still turn to stone.
- A rinse doesn't reach a sealed pocket. So once any cell has sealed, the ledger may still give some of an old mineral as dissolved after one. All the other choices under "Rinsing" stand too.
- The tips keep their rules on a request, even one that wants a crust or rot. So they may advise against its hint.
- A press may outlast the main button while another button is down.
- Steps of strength within one frame may count as one.

## Its rules

The ground is a grid of 144 by 96 cells, whose amounts are whole numbers. The ages pass in ticks, 50 to a million years. An order is whatever a button or a key asks for, and nature gives orders too.

These are **proved** to hold for as long as a specimen lasts, through any tick, any press on the picture and any order:

- **Each mineral is counted exactly.** All that has been brought in is dissolved, deposited or carried away, and nothing that was brought in, deposited or carried away is ever struck off. Mineral only comes in with water that enters the sediment, or with a rinse. It's only carried away by water that drains from the sediment, or by a rinse. The stone in each cell is just what the books say was deposited there, and never more than the cell has room for.
- **A cell keeps its texture only if it's replaced before it decays.** It counts as copied exactly when all of its tissue has been replaced, and that can only happen while it has some freshness left. A cell that has rotted is never copied, and a copy never rots.
- **A sealed pocket receives nothing more.** That's any part of the specimen, of any shape, whose whole border is blocked by cells that have no pores left. It stays sealed, and the amount of each mineral in it, dissolved and deposited together, never changes.

These are **proved** of orders:

- **Only starting again replaces the ground.** That's "Start over", "Try again", "Bury another", "Take it on" or choosing another specimen. No other order changes the layers that have been laid, and only a rinse changes what's in the ground.
- **A choice lasts.** For each specimen, the water and the pace stay as they were last chosen, and no mineral but the chosen one comes in. The pace changes unasked just once, to "Pause", if the lake fills on a request.
- **On a request, no time passes in the ground until the ages are started.** Only an order to play or to hurry starts them. That nature gives one as it takes over is only tested.
- **No time passes at a pause or on the bench.**
- **A stopped machine does no work until it's started again.** The order to stop it leaves the work just where it was. After that only a press moves the saw, or polishes a slice that's under 85% done.

These are **proved** of a tick and its parts:

- **Each part leaves the rest alone.** Letting water in changes one mineral in one cell of sediment. Draining takes from one cell of sediment, and counts all that it takes as carried away. Seeping moves one mineral, and changes no cell's tissue or stone. A cell's turn in the race changes no other cell. A whole tick brings in no mineral but its water's.
- **Every fresh cell decays on every tick,** even in a sealed pocket, until the ages are over. Each has its own fixed rate. No water speeds that up, only copper and manganese slow it, and by no more than three fifths.
- **Decay has a least and a greatest rate.** Tissue that's still waiting has lost between 0.8% and 10% of its freshness for each million years, and nothing rots in the first ten million.

These are **proved** of the order to rinse:

- **It swaps the water in just the cells that aren't in a sealed pocket.** Each of those is left with no other mineral in its water. The chosen one gains what the others lost, but stops at the chosen strength, and loses nothing.
- **It brings in no mineral but the chosen one, and never more than it washes out.** The books have all that's washed out as carried away, and all that takes its place as brought.
- **It takes no time, and changes no tissue and no stone.** Nor does it change the pace, the request or "Its waters", or hurry a change of strength.
- **It acts at any pace while the ages last,** and does nothing during the burial, once they're over or on the bench. Nature never gives that order.

These are **proved** of the figures and words that the page is given to show:

- **The ledger is this ground's, on this very tick.** What it gives as dissolved and as deposited is what counting cell by cell would give, and its other figures are the books' own.
- **Kept, rotted, not yet stone, finest detail, hollow and the two gauges are counted from the cells on this very tick,** for the panel and for the label. Only copies are counted as kept in stone, and only those that were done while at least 40% fresh as having their finest detail. Each percentage is rounded down.
- **A share above nothing and below 1% reads "under 1%".** That goes for all but freshness and the sealed surface, which read 0%. There's a figure for "not yet stone" just while any tissue is fresh.
- **The label lists each deposited mineral just once,** with its share of the ledger's deposits. The largest is first, and ties are in the panel's order.
- **The grade is "Unfinished" just when under 80% is kept, and more cells are still fresh than have rotted.** It's never "A ghost" or "Mostly lost" unless over a quarter has rotted. Where the other grades begin is only tested.
- **The panel says "Surface sealed 100%" just when the crust has closed,** for any specimen that has a surface. A smaller figure is the share of the cells beside the sediment that have no pores left.

On every tick of the ages, the line of advice is **proved** to be the first of these that applies. The water can reach any cell that isn't in a sealed pocket.

- The ages are waiting to be started.
- The ages are over.
- The crust has closed, if the water can reach no part of the specimen. It then stays closed, and the amount of each mineral in the specimen never changes.
- A tip about the water, if it can reach some fresh tissue. Strength and mineral here are the chosen ones, whatever has arrived so far or comes from a spring. The tip too is the first that applies:
  - The water is too strong, which is from strength 4 for calcite and copper, and from 5 for the others. It "will crust the outside" while under 20% of the surface is sealed, and from 20% "a crust is sealing" it.
  - The water is too thin, which is under strength 3.
  - Rot is close, if the mineral isn't copper and any fresh cell that the water can reach is under 35% fresh.
  - Changing the water changes the color.
- The water can still fill hollows, if it can reach one that isn't full.
- There's nothing left for it to fill.

These are **proved** of the curator's requests. For the proof, standards.stet states their conditions a second time, from the cells and the books themselves:

- **A condition is met just when the specimen meets it on this very tick.** Each share that's given beside one is that tick's too.
- **There's a verdict just when a fossil on a request has been polished,** and it's accepted just when it meets every condition. Nothing in the ground changes once it's dug up.
- **The cabinet only holds finished fossils that met their whole request.** One that's offered takes its place just when it was made on that request and met it. Every other place stays exactly as it was, and none is ever emptied.
- **A request lasts until an order ends it,** as listed under "The curator's cabinet", and is always for the present specimen. Nature never takes one on.

The wait for nature's return is **proved** to end just when 3 minutes have passed in a visible tab since the last use that the page heard, and never while a press is held. The notice is due for just its last 15 seconds. Hearing each use, and acting when the wait is over, are only tested.

The picture is **proved** to mark a cell as a copy just when all of its tissue has been replaced, and as rotted just when it has rotted. That proof ends at the cell's value. Sending it to the GPU and shading it, so that partly replaced tissue looks like tissue and not like stone, are only tested.

**Where the proofs stop.** They cover how the figures, the advice and the verdict above are worked out. Passing a visitor's orders on, telling which stage the exhibit is at, and putting the results on the screen are only tested. Nor do they say that the page never stops: overflow, and any bound or `require` that the compiler hasn't proved, are **checked at run time**. The prover assumes that GPUs behave as Stet's model of them says.

These are **only tested**:

- That minerals move or turn to stone at all, and that the water flows through sand and around clay.
- That clay and copper do slow decay, and that the limits on a cell's rate cut none short.
- The balance of the race: each specimen can be won, thin water loses, and brine seals.
- That the slider calls a water strong from the same strength as the tip does.
- That the ages get the strength that's chosen, and pass at the chosen speed.
- The clock, the age on the label, and "Its waters".
- That each request can be met by following its hint, and that waiting to start changes nothing in the fossil.
- Which specimen each request is for, and the words for each target and for the crust.
- That a fossil is offered to the cabinet as its polishing ends, and that nature taking over sends the order that ends a request.
- That the Rinse button and R send the order just while the ages last and switch nature off, and that the ledger and the water's color then change at a pause.
- That the specimen stands still behind the cabinet at every stage, and that looking at a fossil changes nothing in it.
- That a fossil on show has its own picture, label and ledger, through a lost GPU too, and that the race bar has the minerals' colors.
- That the longest request, every control, Help, the ledger and the cabinet fit in 1280 by 720 without scrolling, with a mouse or a touch screen, and that no control is smaller there for a finger. The tests' scroll bars take up no room, so those that do were tried by hand.
- That every dialog opens at its top, with its title showing, in windows from 320 by 240 up, and that the keys reach both ends of Help, the ledger and the cabinet.
- That the request is clear of the picture on five sizes of phone. On a short phone it scrolls with the panel.
- That a press on the picture, and nature's switch going off, send the order that stops the machine.
- The burial, digging up, the saw, the polishing, and running by itself.
- That each kind of use is heard, on the picture, on the panel and in a dialog, and that nature then takes over on time. Uses by a screen reader, and by a finger that's scrolling, are listened for but not tested.
- That the notice is clear of the advice, the controls and a dialog, in 28 windows from 320 pixels wide up. In a narrow one it covers the clock.
- That three fossils that aren't rinsed come out as they always have, cell for cell.
- That no key but W and S changes the water or the pace as it repeats.
- Pressing on the picture with a mouse, with several fingers and with the keys.
- That the advice is clear of the zoom buttons, in sixty windows from 320 pixels wide up. To leave them room, the panel goes under the picture in any window up to 560 wide.
- The page's text and the picture. Tests open the page on a software GPU, read the ledger and the panel, and look for each kind of thing by its color. The picture blends neighboring cells, so it follows them only to within a cell or so. It's up to two ticks behind while the ages pass, and up to date at a pause and on the bench.
- How sharp the fine detail is. For each specimen and mineral, the shader's own code shows less of it the later a copy was made, and none at 5% fresh. On the page, a zoomed slice of a log that was copied fresh is over twice as rough, from pixel to pixel, as one that was copied late.
- The crystals. In the polished slice of a bone whose marrow has begun to fill, they jut out from the edge of the agate.

It hasn't been run on a real GPU. The minerals' habits are tuned for play, and aren't real chemistry.

## The code

It's all in site/src. There are no images: every shape and texture is worked out by a shader.

| Part | Files |
|-|-|
| The proved rules | cell, stock, ground, pocket and reach, over grid and mineral. promises says what the ledger, the label and each line of advice mean |
| The simulation | exhibit runs the three stages, which are burial, ages and bench. specimen and bed make the cells by way of grave, aquifer proposes the flow, survey counts, and nature plays the visitor |
| The curator | request has the six requests, and makeup the minerals' shares. cabinet keeps the fossils that are accepted. standards says what each request means |
| The picture | picture draws the cutaway (landscape, earth, groundwater) or the workshop (saw, slab). Both show the specimen by stone and grain, which read its cells from remains. phase keeps their clocks small. slice draws the cabinet's fossils, and device finds the GPU |
| The page | app has the frame loop, and trades orders and reports with the views through desk. attendant listens for use and brings nature back when lull says that it's time. advice and wording turn a report into words. The views are stage, panel, soaking, finishing, ledger, keys, heading (a dialog's title), commission (the request and its verdict) and showcase (the cabinet). The exhibit and the cabinet stay out of vars, which would slow every tick |

The page uses Stet's look, icons, dialog, shortcuts, data_table and zoomable. It leaves out tabs, since the stages come in order and can't be chosen; toasts, since the advice and the notice describe a state and should stay just while that lasts, with no timer or button of their own; and tooltips, since every control has its words beside it, or is the picture that it opens.
