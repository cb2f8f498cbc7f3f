# Reviews

## 2027-01-09, at dd95b64

One bug was found, and it's rare. Flips are written as their two ends, counting from 1.

### Bug: a surprise whose master is only the chef, and whose recipe misses gold

**Input.** Surprise 100046022, which Surprise me can draw. To open it, set the browser's "session" entry to `{"pick":{"surprise":100046022}}` and reload. It opens as SIMSTR, with a tag for SIM. Make the master's flips, 3-6, 1-1, 3-5, 6-6, 3-4, 1-5, 2-3 and 1-2, selling all after each, and serve.

**Right answer.** Three stars, just the takings that the till shows for gold, and a gold rosette. README.md says that selling all after each of the master's flips "never takes less than the chef". It also says that the recipe shows an opening word again, and "takes the same whether or not that word is sold before the first flip". The ticket requires that following it wins "exactly the takings shown for gold".

**What it did.**

- SIM never shows again. The game takes $5.95, against $6.05 for both the chef and gold, and the receipt says "No rosette. Gold needs 10¢ more." Selling SIM before the first flip makes it $6.05 and gold.
- Watch the master costs the gold, and shows the very flips that Watch the chef shows for nothing.
- The till reads Bronze $6.10, Silver $6.05 and Gold $6.05, so bronze asks more than gold.

Before the added words, this batch's gold needed $8.20, and flips 3-6, 3-5, 1-1, 6-6, 1-5, 2-2, 2-3, 1-5, 2-6 and 3-4 still take that. It was the only such batch among the 10,500 that open with a word showing, out of two million surprises. None of the 1,500 specials from 2027-01-01 has it.

### For the owner to decide

README.md names each of these gaps. They were tried, and could hurt a player.

1. **Should one damaged result cost all the others, with no warning?** With a gold on batch 2 and `"stars":4` saved for batch 4, the menu showed 0 of 54 stars, and the page said nothing. The next result replaced them all. The old text is under "records.unread", where a player can't get at it.
2. **Should a tab from before rosettes be able to erase them?** Serving batch 1 in one took away batch 2's recorded gold, and gave back the gold that batch 3 had given up. Neither tab said anything.
3. **Should a tab from before the added words still record results?** A $10.00 game of batch 1, made in a new tab and served in an old one, was recorded as $9.40. The old tab gives gold for $9.40.
4. **Should a game that had reached gold before the words were added keep it?** An unserved $9.40 game of batch 1, beside "Gold $9.40" on the till, was recorded as silver after the update.
5. **Should an added word make gold easier?** It can where it shows as the batch opens. Gold on the special for 2027-07-29 fell from $6.05 to $5.85. On surprise 100367243, gold is only 40¢ above the chef.

### What else was tried, with nothing found

- The built page in Chromium, against a separate model of the rules: 1,820 random flips, sales, undos, reloads and restarts on 26 batches, comparing the faces, tags, total, best results and words within reach.
- The chef's and the master's recipes, priced by a separate model, on 1,500 specials and 1,440 surprises that open with a word. 4,000 hints from random games took at most 0.2 seconds in native code, and a slow case took 0.8 in the page.
- Double clicks and double taps on the buttons that change what's under the pointer, at eight window sizes. A held Enter, keys after the focused button has gone, and the number pad.
- Two tabs flipping at the same moment, 30 times. One flip was kept each time, and the tabs agreed.
- Winning gold with the storage full. The page warned of it, and saved the gold once there was room.
- The till with 27 sales, from 1280 by 800 up, in dark mode too, and the menu on a small phone.

## 2027-01-09, second review, at 9163ff3

This looked where the first review, above, didn't. One small bug was found, in the layout, and none in the rules or the takings. The code hasn't changed since that review, so its bug and its five questions still stand.

### Bug: large text pushes the rosettes' takings out of a 1280 by 800 window

**Input.** Set Chromium's font size to "Very large" (24px), and leave the zoom at 100%. Then play the ticket's case 3: on batch 1, in a window of 1280 by 800, flip 1-4, 4-5, 5-5, 3-6, 1-5, 4-4, 1-4, 6-6, 5-6 and 3-6, selling all after each.

**Right answer.** The total and all three rosettes' takings are in sight without scrolling. The ticket and README.md promise that in any window of this size or larger, and make no exception for the size of the text.

**What it did.** The total is in sight, but all three rosettes are below the window, from 828 to 914 pixels down. After serving, Gold is out of a 1440 by 900 window too. Scrolling the page reaches them.

At "Large" (20px) it depends on the font. In DejaVu Sans, Gold drops out of sight once the game is served and the till adds "Your best". At 16px and 18px everything fits.

### For the owner to decide

1. **Should a result outlast a crash of the browser?** Batch 1 was served with gold, and every process of the browser was killed two seconds later. On reopening, the game and the gold were both gone. Killed after 15 seconds, it kept both. `stet doc storage` says that a killed browser can undo a minute of saves, and that isn't among README.md's four limits on saving.
2. **Is a frozen page acceptable on a slow phone?** README.md says that the master hasn't been timed on one. With the processor slowed four times and the worker's script held up, serving a three-star game took 3.6 seconds, and then gave the right rosette. At that speed, batch 17's first hint took 1.2 seconds. No real phone was tried.

### What else was tried

Nothing was found in these:

- The masters of 24,000 surprises from across the range of seeds, not only those that open with a word. A separate model gave each recipe three stars and just the takings for gold, and each was at least 85¢ above the chef. The page's figure matched native code's on the 80 that were compared.
- 1,500 hints after one to four random flips, against a separate search. The 1,235 that gave a flip had the right goal, the fewest flips and a flip that leads there. The other 265 rightly said that the featured word could no longer be made.
- About 1,100 random clicks, keys and reloads in two tabs, through the dialogs and both recipes. Nothing panicked, no result was lowered, and no given-up gold came back.
- Going Back to a page that another tab had moved on from, and a worker's script that's missing or is the wrong file.
- Escape, Undo, Hint and a right click during a drag, letting go outside the fryer, two fingers, and a long or cancelled touch.
- Today's special from UTC−11 to UTC+14, and with Thai, Persian, Arabic and Japanese settings. Caps Lock, an AZERTY keyboard's shifted digits, and high contrast.
- The word lists, which hold 5,855 different words, with every order among them.

Two blemishes aren't counted as bugs:

- With storage blocked the game plays on and warns, but at 1280 by 800 the warning covers most of Hint and Serve until it's dismissed.
- On a screen 320 pixels wide, in DejaVu Sans, batch 16's four tickets overhang both edges, and clip the P of POWDER.
