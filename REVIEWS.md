# Reviews

## 2027-01-08, at a6672a3

One small bug, which needs the browser's storage to have been full. None was found in the game's rules or in **Own seats**.

### The bug: choosing a table in a second tab stops the first from saving, though there's room

1. At the Nursery, win Monday. Fill the site's storage, and win Tuesday. The page says that it couldn't save.
2. Free the storage.
3. Open the page in a second tab, press **Attic**, and close that tab without moving anyone.
4. In the first tab, win the Nursery's Wednesday and Thursday, and the Orchard's Monday. Reload.

**The right answer** is 2 left at the Nursery and 5 at the Orchard, which is what happens without step 3. README.md says that nothing done at one table changes the week at another, but for its listed limits. The nearest of those is when another tab "saves at a table while this one has moves there". The second tab played nothing, and the first had no moves at the Attic.

**The program** shows 5 left at the Nursery and 6 at the Orchard, so four lunches are lost, three of them won when there was room. Changing seats at the Attic in step 3 does the same. The notice from step 1 stays up, but if it's dismissed after step 3, it doesn't come back, and the later lunches are lost with no more warning. If "there" was meant as "at any of the five tables", this is a limit that the owner has accepted, and README.md should say so.

### For the owner to decide

- **A slow double tap in the basket can take back a lunch.** At 390 by 800, with 3 left at picnic 45, open the basket from the Nursery and tap 45 twice, 0.6 or 0.8 seconds apart. The second tap lands on **Take back**, and Wednesday's lunch is gone from the save. Quick double taps and double clicks did no harm. The rules allow one lunch to go unasked, but elsewhere the page treats presses up to 0.95 seconds apart as one.
- **README.md's open question about Own seats is the usual case.** In 92% of the seatings that win on Monday, over all the tables and picnics, the child is unpicked in someone else's seat. So from Tuesday on, someone usually can't go back, and "Nobody needs to move." is said while they're out of place.
- **A picnic's unsaved lunches go without a word.** With two lunches won at picnic 5 while storage was full, a change of seats there in another tab put the first back to Monday, and its warning went away. README.md names this limit.

The ticket settles the limits of the five tables' shared save, and these two were as README.md says. A save that's cut short opens all five as new, with no message. A pudding was lost, with no message, when another tab pressed **Attic** within 3 ms of it, and was kept at 10 ms or more.

### What was tried

The built site was run in Chromium, and not on a real phone. Nobody listened to the sound.

- **The rules.** A separate model, written from **How to play**, tried every seating on every day at all five tables and 200 picnics. It found no dead end, and the picnics' shares of wins, order of difficulty, habits and mottos are as README.md says.
- **Play.** 875 random steps, in two tabs at once, agreed with that model. They were swaps, drags, hints, lunches, taking back and reloads, with 160 presses of **Own seats** and 189 puddings.
- **Saves.** Killing the browser, going Back to a tab that had missed lunches, full and blocked storage, and saves that were forged, cut short or 100,000 entries long. A pudding won in another tab while "Go back" was being asked had it asked again.
- **Addresses.** 17 odd ones opened the right table. Only `?picnic=3?picnic=3`, with picnic 3 last open, was left uncorrected, which does no harm.
- **Screens and controls.** 16 sizes from 320 by 568 to 1366 by 650, with no sideways scrolling and the buttons in one row. Dragging by finger, the basket by key, and double presses on "Go back" and **Own seats**.
