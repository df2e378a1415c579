# Reviews

## 2027-01-08, at 1d64c3d

I found one bug, in the layout. I found no panic, no wrong total or friendship, and no play lost without a warning. Tiles are column,row, counted from 0.

### Bug: the table's scroll bar is mostly cut off, and its panel scrolls sideways

- **Input:** in Chromium at 1366 by 768, with scroll bars that take up room, let a new Open Sea launch 14 bottles, and open Bottles. No renaming is needed.
- **Right answer:** the table and its scroll bar fit the panel, since that bar is how a mouse gets through a long list, and there's nothing to the side to see.
- **What it did:** only 5 of the bar's 15 pixels show, so its thumb is a hairline. The panel gets a sideways scroll bar, for 10 pixels. It overflows by as much at 800 by 900, 1024 by 768 and 1920 by 1080. The wheel still reaches every row.

### For the owner to decide

1. **A cut island can leave its village on the smaller piece.** Rename Coralie to "Mum", and dig from 16,4 to 16,6. Mum moves to the lone tile at 15,5, and the other four tiles get strangers, Bluefjord. Carry the drag on to 15,5, and Mum is gone, with half of the island still there. Pointing Dig at a village's last tile doesn't say that the village would go. Undo brings it back, until a reload or a change of sea. Should a village keep the largest piece?
2. **One sea's bottles can fill the browser's storage, and then no sea is saved.** With a save of about 262,000 delivered bottles on the Open Sea, I renamed Damson in No Reply, and a reload lost the name. The page did say "This browser isn't saving your seas.", but not why, or what to do. By arithmetic, that takes 15 hours if 24 beaches all reach someone, or 5 on Fast forward.
3. **A puzzle's first beach can be moved with land.** In No Reply, Move beach on Saffron is refused with "That village likes its beach where it is." Raise 19,6, and the beach moves from 19,6 to 19,5. README.md says that the beaches a puzzle began with can't be changed. None of the seven such moves that I tried, in three puzzles, won a stamp. Is the rule meant only for Move beach?
4. **On a phone, a name can seem to belong to the wrong island.** Raise squares of four at 2,2, 9,2, 20,1 and 6,12. Rename the villages, in order, to Grandma Jo, Bartholomew, Christopher, Alexandra, Mum and Dad, Aunt Margaret, Little Tom and Mrs Henderson. At 360 by 740, pick Add beach. "Bartholomew" is right under Aunt Margaret's island, and "Aunt Margaret" is just over Grandma Jo's. Nothing on a name says whose it is.
5. **A name can be invisible.** A pasted zero-width space, U+200B, is accepted as a name. The village's heading and plate are then blank, and its neighbor reads "Letters wash up on". Should that count as empty?

### What I tried

- **Names,** in the built page in Chromium: 29 odd ones, in the list and the table's search, such as numbers, quotes, joined emoji, Arabic and Hindi. Also two fields open at once, a reload while typing, and simulated typing through an input method.
- **Random play:** 450 steps of renaming, drags, beaches, Undo, Redo and reloads, with 29 villages in all. After each I checked the names against a plain list, that the totals add up, and that no delivery or loss had changed.
- **Saves:** two tabs, storage that fills and clears, saves cut short, a damaged name, and Start over both refused and accepted.
- **Size:** every row of 150 could be scrolled to, with names that wrap. With 100,000 bottles the page opened in under two seconds and drew over 50 frames a second, or 17 during a search.
- **The gaps that README.md names,** on 250 random seas. None of 1,973 tracks crossed land. 29 clipped the surf and went on, by 0.023 of a tile at most. An edit that was undone at once changed the fate of 6 of 2,867 bottles. Neither seems likely to hurt a player.
- **Not tried:** other browsers, a real phone, a real input method, or a screen reader.
