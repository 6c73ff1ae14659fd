# Reviews

## 2027-01-09, of 6412ee8

I read all of the code, and worked the page in Chromium with a mouse, keys and an emulated touch screen, in windows from 320 by 640 to 1366 by 625. Its GPU was drawn in software. Nothing was run on a real phone.

These went right:

- The figures that I read back from the ticket's cases 1, 4 and 7.
- 260 random keys, drags, cuts, strokes and wettings beside a kept run. There was no panic, each bed always added up, the saved run stayed as it was, and the result came back with the same figures after Keep and a reload.
- Keys pressed inside Beds, a reorder that's called off, a switch worked three times, and a wet bed that's then laid slippery.
- Eight beds of 16 mm under four coats of paint, pushed all the way, kept, rewound and reloaded. Nothing took over seven seconds.
- 600 drawn runs, with a Wet switch worked at about every fourth push. No step was over 6 mm.

### Bugs

1. **On a phone, scrolling Beds can throw the range away.**
   - *Input:* On a touch screen of 390 by 664, pour Thrust belt, push 40 times, open Beds and wet Plum. Done is below the window's edge, so swipe straight up to reach it, starting on the left part of Teal's thickness slider. It's the same with Layer cake at 390 by 800.
   - *Right:* The drawer scrolls and nothing else changes, as when the swipe starts on Teal's kind. The ticket sends people into Beds in the middle of a run, on a phone too, so that they can keep the range.
   - *Seen:* The drawer scrolls, and Teal also goes from 10 mm to 5. The box lies flat at "0.0 cm" with Plum dry, and that can't be undone. Nothing warns of it, since the drawer covers the box and shows no thickness in figures there.
2. **On a small phone, the box shrinks to almost nothing.**
   - *Input:* Open the page at 375 by 553, which is about what a small phone's browser leaves. Press Pause, and then Keep.
   - *Right:* The range fills most of the window's width, as it does at 375 by 520, where it's 316 pixels wide with one box or two. It's the thing that the page is for.
   - *Seen:* The sand is about 50 pixels wide before Keep. After it, each box is 5 pixels wide and hidden by the knob and the labels, so there's nothing to see, trace or shave. At 360 by 560 the two widths are 63 and 12, and at 375 by 600 they're 130 and 92. With Layer cake alone at 375 by 553, the whole flat box is under 30 pixels wide, and the buttons cover its lowest bed in the strip.
3. **At 320 pixels wide, a finger can only make a bed 3 mm thick.**
   - *Input:* On a touch screen of 320 by 640, open Beds, and drag Teal's thickness slider to the right.
   - *Right:* Teal gets thicker than its 10 mm, up to 16.
   - *Seen:* The slider is 12 pixels wide, which is less than its own thumb. Teal goes to 3 mm, and stays there whichever way it's dragged.

### For the owner to decide

README.md allows each of these, but each could cost a user something.

- **Should a Wet switch stay as it's set when the wall goes back?** Push 40 times, wet Brick, and press Left and then Right. The wall is where it was, but Brick is dry. Or press Rewind at 150, and wet Teal during the four seconds that it takes, as someone who's trying the ticket's case 4 might. The switch turns itself off at once. The ticket only says that its switch or a change in Beds dries a bed.
- **Should Swap give up the only saved run for an empty one?** Keep a run, reload, and press Swap to look at it or carry on. The flat box with no push is now what's saved, though Keep would refuse it. After another reload the run is gone for good, and nothing warned of that.
- **Is shaving's effect strong enough?** SPEC.md says that it changes where the next fault breaks. I took off the top half of the range after 20, 40, 75, 110 and 140 pushes. On Two stories the coming slip was the same all five times, and on Thrust belt it only moved the last two times. The blade's hint invites a class to watch for it.
