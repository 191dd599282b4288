# Reviews

The bug and the eight questions below are all settled. Each has been fixed, or is among the limits in README.md.

## 2027-01-09, after the rinse (f3ea022)

**No bug found.**

### What I tried

- **The rules, without the page.** 180 graves of random heaps, with random waters, brine, springs and rinses. None panicked, and the ledger always matched a count of the cells. No specimen encloses any sediment, so a spring or a rinse can't get inside a closed crust that way.
- **The hints.** Each request in six sets of layers, starting on time and 1 and 2 million years late. Rainbow shell in all 24 orders that begin with silica. Only Agate log ever missed (see below).
- **The built page in Chromium.** Double clicks and double taps on buttons that have another behind them. The keys with Caps Lock, on the slider and after Rinse is disabled. Escape through three dialogs. Presses that end off the picture, or on a control that has gone. Nature's return after those, from a zoom and from the cabinet. About 4,000 random steps, with no error, no ledger that didn't add up, and no "Met" that disagreed with its figure.
- **The cabinet.** Three fossils, one of them rinsed. Each kept its own picture and label after giving up, and after a later try that missed.
- **Running by itself.** Memory was about level over eight minutes, and nature still makes a good fossil of its two millionth specimen.

I tried no real GPU, real touch screen or other browser.

### For the owner to decide

1. **Agate log's hint only works for a visitor who acts within about 3 seconds.** The water can't be chosen during the burial, and the ages start by themselves in silica 4. Bury the log in sand alone, lower the strength to 1 four seconds after the slider appears, and raise it to 4 at 12 million years. The verdict is "Not quite", with 73% rotted against 75%. After one second it's 78%, and after three it's 75%. Nothing tells the visitor that the delay was the cause. The test of this hint has strength 1 from the first tick.
2. **A rinse can leave old mineral in the ledger, well before the crust has closed.** Soak a shell in iron 4 until 30 million years, when 51% of its surface is sealed. Choose copper, and rinse. About a million micrograms of iron are still dissolved. README.md and Help say that a rinse doesn't reach what's sealed, as the spec requires, but the ticket makes no exception.
3. **Taking over from nature doesn't stop the machine.** Press on the picture while nature is sawing. Its switch goes off, but the machine goes on, and has finished the slice about 11 seconds later. Nothing turns the machine off, so that visitor hardly gets to saw or polish.
4. **A press outlasts the main button while the right one is down.** Hold the left button on the lake, add the right, and let go of the left. Sand goes on pouring until the right is let go too.

## 2027-01-09, a second look (10cf2e5)

**One bug found,** in the layout. I found no wrong figure, lost fossil or panic.

### The bug

**On a touch screen of 1280 by 720, some controls don't show without scrolling.**

- **Input.** Open the page at 1280 by 720 in a browser whose main pointer is a finger, as on a museum's kiosk. Bury any specimen, with or without a request, and look at the panel while the ages pass.
- **The right answer.** Every control shows. The ticket says "At 1280 by 720, the longest request and every control still show without scrolling", and README.md says that they fit. Neither makes an exception for touch, and the page is made for fingers too.
- **What it did.** "Ledger", "Start over" and "Help" are wholly below the window's edge, and nature's switch is nearly or wholly so. The panel needs 791 pixels where scroll bars lie over the page. It needs 849 where they take up room, and then those three buttons are also cut off at 1366 by 768, and on a Rainbow shell's "Not quite" label at 1280 by 720. Help itself doesn't fit either. With a mouse, it all fits.
- **To see it,** add `tab.add_touch_screen()` after `tab.add_gpu()` in site/src/visitor.tests, and run `stet test --only '1280 by 720'`. Both tests fail. I also saw it in the built page, in Chromium with touch emulated.

### What I tried

All but the last was in the built page, in Chromium.

- **A touch screen's layout,** in ten sizes from 320 by 568 to 1920 by 1080: the cabinet, the burial, the ages, the label and the notice. A whole request on a phone, and pinching a fossil on show and turning the phone.
- **Losing the GPU for real.** I crashed Chromium's GPU process during the ages and in a close-up, and destroyed the device during the polishing. The specimen and the cabinet came back each time, as they did after leaving the page and pressing Back.
- **Extremes.** Windows from 1 by 1 to 7680 by 4320. The motes' counter passing 2^31, as it does after about four hours of ages, in a copy of the page that began just short of it.
- **The picture against the label.** A bone, a shell and a log of one mineral each had no stone of another's color.
- **The ledger and the keys.** Sorting the ledger, Ctrl, Alt and Command, the number pad, shifted digits and held keys. Nature still returns after Space is held on Rinse as that's disabled.
- **Flawless bone's spring,** in 25 places above the shaft, starting a million years late. All but three were accepted, and those were 16 cells downstream of the middle.

I tried no real GPU, real touch screen or other browser.

### For the owner to decide

The last review's four are still open.

1. **On a phone, Help and the ledger open part of the way down.** At 375 by 667, Help's title and its whole first paragraph are above the top. So are the ledger's title and its sentence, which is the only place that shows that the figures are micrograms. The visitor can scroll up.
2. **The advice works against Geode bone's hint.** The hint says silica 6, to seal the marrow in. From the start until the crust closes at about 41 million years, the advice says "Weaker water would keep the way in open". The tickets keep the advice's rules on a request, but a visitor is told both things at once.
3. **Holding P switches between Pause and Play at each repeat of the key,** so a long press may leave the ages running.
4. **Steps of strength that come within one frame count as one.** That goes for W and for the arrows on the slider. At an ordinary rate of tapping I only lost a step in Hurry with the processor slowed six times, at about 2 frames a second.
