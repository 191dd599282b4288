# Reviews

## 2027-01-09, after the rinse (f3ea022)

**No bug found.**

### What I tried

- **The rules, without the page.** 180 graves of random heaps, with random waters, brine, springs and rinses. None panicked, and the ledger always matched a count of the cells. No specimen encloses any sediment, so a spring or a rinse can't get inside a closed crust that way.
- **The hints.** Each request in six sets of layers, starting on time and 1 and 2 million years late. Rainbow shell in all 24 orders that begin with silica. Only Agate log ever missed (see below).
- **The built page in Chromium.** Double clicks and double taps on buttons that have another behind them. The keys with Caps Lock, on the slider and after Rinse is disabled. Escape through three dialogs. Presses that end off the picture, or on a control that has gone. Nature's return after those, from a zoom and from the cabinet. About 4,000 random steps, with no error, no ledger that didn't add up, and no "Met" that disagreed with its figure.
- **The cabinet.** Three fossils, one of them rinsed. Each kept its own picture and label after giving up, and after a later try that missed.
- **Running by itself.** Memory was about level over eight minutes, and nature still makes a good fossil of its two millionth specimen.

I tried no real GPU, real touch screen or other browser.

### For the owner to decide

1. **Agate log's hint only works for a visitor who acts within about 3 seconds.** The water can't be chosen during the burial, and the ages start by themselves in silica 4. Bury the log in sand alone, lower the strength to 1 four seconds after the slider appears, and raise it to 4 at 12 million years. The verdict is "Not quite", with 73% rotted against 75%. After one second it's 78%, and after three it's 75%. Nothing tells the visitor that the delay was the cause. The test of this hint has strength 1 from the first tick.
2. **A rinse can leave old mineral in the ledger, well before the crust has closed.** Soak a shell in iron 4 until 30 million years, when 51% of its surface is sealed. Choose copper, and rinse. About a million micrograms of iron are still dissolved. README.md and Help say that a rinse doesn't reach what's sealed, as the spec requires, but the ticket makes no exception.
3. **Taking over from nature doesn't stop the machine.** Press on the picture while nature is sawing. Its switch goes off, but the machine goes on, and has finished the slice about 11 seconds later. Nothing turns the machine off, so that visitor hardly gets to saw or polish.
4. **A press outlasts the main button while the right one is down.** Hold the left button on the lake, add the right, and let go of the left. Sand goes on pouring until the right is let go too.
