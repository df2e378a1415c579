# Reviews

## 2027-01-08, at 1d64c3d

I found one bug, in the layout. I found no panic, no wrong total or friendship, and no play lost without a warning. Tiles are column,row, counted from 0.

### Bug: the table's scroll bar is mostly cut off, and its panel scrolls sideways

- **Input:** in Chromium at 1366 by 768, with scroll bars that take up room, let a new Open Sea launch 14 bottles, and open Bottles. No renaming is needed.
- **Right answer:** the table and its scroll bar fit the panel, since that bar is how a mouse gets through a long list, and there's nothing to the side to see.
- **What it did:** only 5 of the bar's 15 pixels show, so its thumb is a hairline. The panel gets a sideways scroll bar, for 10 pixels. It overflows by as much at 800 by 900, 1024 by 768 and 1920 by 1080. The wheel still reaches every row.

### For the owner to decide

1. **A cut island can leave its village on the smaller piece.** Rename Coralie to "Mum", and dig from 16,4 to 16,6. Mum moves to the lone tile at 15,5, and the other four tiles get strangers, Bluefjord. Carry the drag on to 15,5, and Mum is gone, with half of the island still there. Pointing Dig at a village's last tile doesn't say that the village would go. Undo brings it back, until a reload or a change of sea. Should a village keep the largest piece?
2. **One sea's bottles can fill the browser's storage, and then no sea is saved.** With a save of about 262,000 delivered bottles on the Open Sea, I renamed Damson in No Reply, and a reload lost the name. The page did say "This browser isn't saving your seas.", but not why, or what to do. By arithmetic, that takes 15 hours if 24 beaches all reach someone, or 5 on Fast forward.
3. **A puzzle's first beach can be moved with land.** In No Reply, Move beach on Saffron is refused with "That village likes its beach where it is." Raise 19,6, and the beach moves from 19,6 to 19,5. README.md says that the beaches a puzzle began with can't be changed. None of the seven such moves that I tried, in three puzzles, won a stamp. Is the rule meant only for Move beach?
4. **On a phone, a name can seem to belong to the wrong island.** Raise squares of four at 2,2, 9,2, 20,1 and 6,12. Rename the villages, in order, to Grandma Jo, Bartholomew, Christopher, Alexandra, Mum and Dad, Aunt Margaret, Little Tom and Mrs Henderson. At 360 by 740, pick Add beach. "Bartholomew" is right under Aunt Margaret's island, and "Aunt Margaret" is just over Grandma Jo's. Nothing on a name says whose it is.
5. **A name can be invisible.** A pasted zero-width space, U+200B, is accepted as a name. The village's heading and plate are then blank, and its neighbor reads "Letters wash up on". Should that count as empty?

### What I tried

- **Names,** in the built page in Chromium: 29 odd ones, in the list and the table's search, such as numbers, quotes, joined emoji, Arabic and Hindi. Also two fields open at once, a reload while typing, and simulated typing through an input method.
- **Random play:** 450 steps of renaming, drags, beaches, Undo, Redo and reloads, with 29 villages in all. After each I checked the names against a plain list, that the totals add up, and that no delivery or loss had changed.
- **Saves:** two tabs, storage that fills and clears, saves cut short, a damaged name, and Start over both refused and accepted.
- **Size:** every row of 150 could be scrolled to, with names that wrap. With 100,000 bottles the page opened in under two seconds and drew over 50 frames a second, or 17 during a search.
- **The gaps that README.md names,** on 250 random seas. None of 1,973 tracks crossed land. 29 clipped the surf and went on, by 0.023 of a tile at most. An edit that was undone at once changed the fate of 6 of 2,867 bottles. Neither seems likely to hurt a player.
- **Not tried:** other browsers, a real phone, a real input method, or a screen reader.

## 2027-01-08, second review, at ba7514d

I looked where the first review didn't: at the pointer, the window, the puzzles and the previews. I found two bugs, both in what the screen shows. I found no panic, no wrong total or friendship, and no lost play. The first review's bug is still there.

### Bug 1: a long preview moves the sea under the mouse, so a click can raise the wrong tile

- **Input:** in Chromium at 1366 by 768, with scroll bars that take up room, pause a new Open Sea. Add beaches at 17,3 and 3,5, and pick Raise land. Move the mouse to about 4 pixels inside the right edge of 2,5, which is 192,334 in the window. Hold it still, and click.
- **Right answer:** 2,5 is raised, and Limone keeps its beach. That's the tile that was pointed at, and it's still outlined and previewed as the button goes down. README.md says that pointing first shows how the tracks would move, and that a preview says if the edit would take a beach away.
- **What it did:** the preview took two lines, the page gained a scroll bar, and the sea jumped 7.5 pixels to the left. The click raised 3,5, and Limone lost beach 2 with no warning. If the mouse moves a pixel during the click, both tiles are raised. Moving it along that edge shakes the page from side to side at each step. Undo takes the land back.
- **How often:** the wrong tile needs the pointer in about the last fifth of its tile. On this sea, pointing at 2,5 or 14,6 moves the page. With eight villages and some extra beaches, 21 of the 154 tiles that I pointed at did. It also jumps at 1280 by 720, 1536 by 730 and 1920 by 950. No tile of an untouched Open Sea moves it at 1366 by 768.

### Bug 2: if the sea opens exactly 300 screen pixels wide, tracks and bottles are drawn in the wrong place

- **Input:** open a new Open Sea in a window of 800 by 296 or 334 by 700, with one screen pixel to each of the page's and scroll bars that take up room. With bars that take none, use 319 by 640. Few players will have such a window.
- **Right answer:** the same picture as at 335 by 700, with the tracks on the water. SPEC.md says that currents never flow through land.
- **What it did:** the land was right, but the tracks, bottles, flags and names were a third too far down, and the bottom quarter of them was cut off. Limone's track ran onto Coralie's island, Iris Cay's loop lay over its own land, and Coralie's track crossed Rosehip. Each reload did the same. Resizing the window mends it.

### For the owner to decide

1. **A double click on a button that goes away also uses the tool on the sea behind it.** At 1920 by 1080, on a new Open Sea, a double click on "Wash it away" raised 18,8 on the fresh sea. One on "Play here" raised 15,3, and one on "Back to the sea" raised 17,13. Undo takes it back, if the player notices. Should that second click count?
2. **On a phone, a message covers Undo, Redo, Pause and Fast forward.** At 844 by 390 or 360 by 640, scroll so that the tools are at the foot of the screen, and wait for "Coralie and Limone are pen pals!" All four are under it until it goes, a few seconds later, or is closed.
3. **The Open Sea's stamp can be had by digging.** Pause a new one at 16 seconds, and dig up Iris Cay and Rosehip. The stamp comes at once. Undo both, and it stays, beside "2 of 4 islands with a pen pal". Is that a fair way to win?

### What I tried

All of it was in the built page, in Chromium.

- **Previews:** 700 random uses of the four tools, on all nine seas, in a window too tall to scroll. Each track went where the preview's words had said, and no village's line in the list changed without a word. 28 reloads along the way kept the land, villages and forecasts.
- **Extreme land:** every tile raised, rings inside rings, villages in a lake, a checkerboard, a comb with eight villages, and 77 lone rocks. Each ran for a minute of sea time with totals that add up, and a dig across the whole sea took about a quarter of a second.
- **Mouse and keys:** letting go off the sea, both buttons at once, capital letters, keys after Undo is disabled, and the game's keys in the table's search and behind both dialogs.
- **The table:** sorting by each column, searching by number and by several words, keeping its place as bottles are launched, and changing sea while it's scrolled.
- **The browser:** storage blocked outright, Back to a page that the browser had kept, both before and after newer play, a handover with How to play open, and dark mode.
- **Layout and names:** every sea's instructions at eight window sizes, a name with half an emoji, and one with 5,000 accents.
- **Not tried:** other browsers, a real phone or a screen reader.
