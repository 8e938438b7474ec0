# Reviews

## 2027-01-08, at a6672a3

One small bug, which needs the browser's storage to have been full. None was found in the game's rules or in **Own seats**.

### The bug: choosing a table in a second tab stops the first from saving, though there's room

1. At the Nursery, win Monday. Fill the site's storage, and win Tuesday. The page says that it couldn't save.
2. Free the storage.
3. Open the page in a second tab, press **Attic**, and close that tab without moving anyone.
4. In the first tab, win the Nursery's Wednesday and Thursday, and the Orchard's Monday. Reload.

**The right answer** is 2 left at the Nursery and 5 at the Orchard, which is what happens without step 3. README.md says that nothing done at one table changes the week at another, but for its listed limits. The nearest of those is when another tab "saves at a table while this one has moves there". The second tab played nothing, and the first had no moves at the Attic.

**The program** shows 5 left at the Nursery and 6 at the Orchard, so four lunches are lost, three of them won when there was room. Changing seats at the Attic in step 3 does the same. The notice from step 1 stays up, but if it's dismissed after step 3, it doesn't come back, and the later lunches are lost with no more warning. If "there" was meant as "at any of the five tables", this is a limit that the owner has accepted, and README.md should say so.

### For the owner to decide

- **A slow double tap in the basket can take back a lunch.** At 390 by 800, with 3 left at picnic 45, open the basket from the Nursery and tap 45 twice, 0.6 or 0.8 seconds apart. The second tap lands on **Take back**, and Wednesday's lunch is gone from the save. Quick double taps and double clicks did no harm. The rules allow one lunch to go unasked, but elsewhere the page treats presses up to 0.95 seconds apart as one.
- **README.md's open question about Own seats is the usual case.** In 92% of the seatings that win on Monday, over all the tables and picnics, the child is unpicked in someone else's seat. So from Tuesday on, someone usually can't go back, and "Nobody needs to move." is said while they're out of place.
- **A picnic's unsaved lunches go without a word.** With two lunches won at picnic 5 while storage was full, a change of seats there in another tab put the first back to Monday, and its warning went away. README.md names this limit.

The ticket settles the limits of the five tables' shared save, and these two were as README.md says. A save that's cut short opens all five as new, with no message. A pudding was lost, with no message, when another tab pressed **Attic** within 3 ms of it, and was kept at 10 ms or more.

### What was tried

The built site was run in Chromium, and not on a real phone. Nobody listened to the sound.

- **The rules.** A separate model, written from **How to play**, tried every seating on every day at all five tables and 200 picnics. It found no dead end, and the picnics' shares of wins, order of difficulty, habits and mottos are as README.md says.
- **Play.** 875 random steps, in two tabs at once, agreed with that model. They were swaps, drags, hints, lunches, taking back and reloads, with 160 presses of **Own seats** and 189 puddings.
- **Saves.** Killing the browser, going Back to a tab that had missed lunches, full and blocked storage, and saves that were forged, cut short or 100,000 entries long. A pudding won in another tab while "Go back" was being asked had it asked again.
- **Addresses.** 17 odd ones opened the right table. Only `?picnic=3?picnic=3`, with picnic 3 last open, was left uncorrected, which does no harm.
- **Screens and controls.** 16 sizes from 320 by 568 to 1366 by 650, with no sideways scrolling and the buttons in one row. Dragging by finger, the basket by key, and double presses on "Go back" and **Own seats**.

## 2027-01-08, at f45c8c9

A second look at the same code, where the review above didn't go. There are two bugs on a touch screen, and a slight one after a crash. None was found in the game's rules.

### Bug 1: a slow double tap on "Go back" or "Cancel" loses a lunch that wasn't agreed to

1. At 667 by 375, with a touch screen, win Monday to Thursday at the Nursery.
2. Scroll until the row of Monday to Wednesday is centered 223 pixels down, and tap Wednesday. The page asks "Go back to Wednesday? That also takes back the 1 lunch after it."
3. Read it, and tap **Go back** twice on the same spot, half a second apart.

**The right answer** is Wednesday, with 4 left, which is what the player agreed to and what one tap gives. README.md says that a double tap never takes back more than one lunch without asking, and elsewhere the page treats taps up to 0.95 seconds apart as one.

**The program** shows Tuesday, with 5 left, after a reload too. The second tap lands on Tuesday's button, so one double tap takes back three lunches where the question named two.

**Cancel** loses one too. After step 1, scroll Thursday to 223 pixels down, tap Tuesday, and tap **Cancel** twice. It should still be Friday, with 2 left, but it's Thursday, with 3.

Both happened with the taps 0.55, 0.7 and 0.9 seconds apart, and the first at 0.45 too. Taps 0.2 seconds apart did no harm, and nor did a mouse's double click. The review above saw a tap go through the basket in the same way.

### Bug 2: pressing two children doesn't swap them if the finger stays for 0.3 seconds

1. On a fresh page with a touch screen, tap Ada. The page asks "Who should Ada change places with?"
2. Press Bert for 0.3 seconds, without moving, and let go.

**The right answer** is Bert in seat 1 and Ada in seat 2. The page says "press two to swap them", and README.md says "press one and then the other". A slower press than that still works on **Hint** and both bells.

**The program** moves nobody, and asks "Who should Bert change places with?" Pressing Ada in the same way asks about Ada again, so a player who always presses that slowly can never swap by pressing, which is also how a hint is taken.

Presses of up to 0.23 seconds swapped, and those from 0.27 to 0.9 didn't, at 390 by 800, 844 by 390 and 1280 by 800. With a mouse, a second click that slips 6 pixels also swaps nobody, and puts Ada down.

### Bug 3: after a crash, the plain address opens the wrong table

1. Win Monday at the Nursery, and quit the browser.
2. Start it, open `?picnic=5`, win two lunches, and kill the browser within 3 seconds.
3. Start it, and open the plain address.

**The right answer** is picnic 5, since README.md says that the plain address opens whichever was last opened or played. **The program** opens the Nursery and stays there, though a reload then opens picnic 5. The Attic in place of picnic 5 does the same. No lunch is lost, and a kill after 10 seconds or more did no harm.

### For the owner to decide

- **A finger can't drag a child unless it rests on them first, and nothing says so.** The first narration says "Drag a child to another seat". A finger that sets off within 0.2 seconds moves nobody. Dragging Cora up to Ada scrolls the page, and dragging Fred across to Ada was taken by Chromium as a swipe for Back, and left the game. A phone's browser may not do that last. Having to rest is deliberate, so that the page can be scrolled from the cloth.
- **A browser's large text can make a phone scroll sideways.** With a default of 24 pixels, the page is 430 wide at 390 by 800. At 20 pixels it fits.

### What was tried

The released site was driven from Python in Chromium, with an emulated touch screen, and not on a real phone.

- **Presses.** Slow taps, slipping clicks, drags with and without a rest, two fingers at once, the right and middle buttons, and double and held keys on the days and **Take back**. A question was answered after another tab had gone back further, and did no harm.
- **Crashes.** The browser was killed from 0.1 to 70 seconds after a move, and reopened at the plain address, at a picnic's link and in two tabs. No lunch was lost, and none that had been taken back returned.
- **Sound.** The real speaker's output was measured. It's silent once **Sound** is off, stays so when it's turned back on, and plays the next bell. Still nobody has listened to it.
- **Screens.** A week at picnic 106, which has long goals and habits, at eight phone sizes, and again in a wider typeface. On its side, everything stayed in view together. The cloth can also be read in forced colors.
- **A long sitting and a slow phone.** 40 picnics were emptied by hints with no reload, and all were saved. The page kept about 1,000 more nodes for each, and its scripts' memory went from 4 to 9 MB. With the processor slowed six times, a lunch took no longer, and a hint took 0.12 seconds.
- **The picnic finder,** on a copy of the list. README.md's command added ten in 19 seconds and left the first 200 as they were. A separate model found that the ten have no dead end, get no easier, and keep to the shares of wins. Running it again, asking for fewer, killing it, and a list with no last newline did no harm.
