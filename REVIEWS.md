# Reviews

## 2027-01-09, of 6412ee8

I read all of the code, and worked the page in Chromium with a mouse, keys and an emulated touch screen, in windows from 320 by 640 to 1366 by 625. Its GPU was drawn in software. Nothing was run on a real phone.

These went right:

- The figures that I read back from the ticket's cases 1, 4 and 7.
- 260 random keys, drags, cuts, strokes and wettings beside a kept run. There was no panic, each bed always added up, the saved run stayed as it was, and the result came back with the same figures after Keep and a reload.
- Keys pressed inside Beds, a reorder that's called off, a switch worked three times, and a wet bed that's then laid slippery.
- Eight beds of 16 mm under four coats of paint, pushed all the way, kept, rewound and reloaded. Nothing took over seven seconds.
- 600 drawn runs, with a Wet switch worked at about every fourth push. No step was over 6 mm.

### Bugs

1. **On a phone, scrolling Beds can throw the range away.**
   - *Input:* On a touch screen of 390 by 664, pour Thrust belt, push 40 times, open Beds and wet Plum. Done is below the window's edge, so swipe straight up to reach it, starting on the left part of Teal's thickness slider. It's the same with Layer cake at 390 by 800.
   - *Right:* The drawer scrolls and nothing else changes, as when the swipe starts on Teal's kind. The ticket sends people into Beds in the middle of a run, on a phone too, so that they can keep the range.
   - *Seen:* The drawer scrolls, and Teal also goes from 10 mm to 5. The box lies flat at "0.0 cm" with Plum dry, and that can't be undone. Nothing warns of it, since the drawer covers the box and shows no thickness in figures there.
2. **On a small phone, the box shrinks to almost nothing.**
   - *Input:* Open the page at 375 by 553, which is about what a small phone's browser leaves. Press Pause, and then Keep.
   - *Right:* The range fills most of the window's width, as it does at 375 by 520, where it's 316 pixels wide with one box or two. It's the thing that the page is for.
   - *Seen:* The sand is about 50 pixels wide before Keep. After it, each box is 5 pixels wide and hidden by the knob and the labels, so there's nothing to see, trace or shave. At 360 by 560 the two widths are 63 and 12, and at 375 by 600 they're 130 and 92. With Layer cake alone at 375 by 553, the whole flat box is under 30 pixels wide, and the buttons cover its lowest bed in the strip.
3. **At 320 pixels wide, a finger can only make a bed 3 mm thick.**
   - *Input:* On a touch screen of 320 by 640, open Beds, and drag Teal's thickness slider to the right.
   - *Right:* Teal gets thicker than its 10 mm, up to 16.
   - *Seen:* The slider is 12 pixels wide, which is less than its own thumb. Teal goes to 3 mm, and stays there whichever way it's dragged.

### For the owner to decide

README.md allows each of these, but each could cost a user something.

- **Should a Wet switch stay as it's set when the wall goes back?** Push 40 times, wet Brick, and press Left and then Right. The wall is where it was, but Brick is dry. Or press Rewind at 150, and wet Teal during the four seconds that it takes, as someone who's trying the ticket's case 4 might. The switch turns itself off at once. The ticket only says that its switch or a change in Beds dries a bed.
- **Should Swap give up the only saved run for an empty one?** Keep a run, reload, and press Swap to look at it or carry on. The flat box with no push is now what's saved, though Keep would refuse it. After another reload the run is gone for good, and nothing warned of that.
- **Is shaving's effect strong enough?** SPEC.md says that it changes where the next fault breaks. I took off the top half of the range after 20, 40, 75, 110 and 140 pushes. On Two stories the coming slip was the same all five times, and on Thrust belt it only moved the last two times. The blade's hint invites a class to watch for it.

## 2027-01-09, a second review, of c253c1e

The code hasn't changed since the review above, so its bugs and questions still stand. I looked where it didn't: the tour, doing things twice, near misses, the browser's own settings, tablets, phones on their sides, and deep cuts. I used Chromium, with a GPU drawn in software and an emulated touch screen. Nothing was run on a real phone.

These went right:

- The figures that I read back from the ticket's cases 2, 3, 5 and 6, with case 3's trace.
- Storage that's denied, leaving the page and coming Back, six minutes of the tour, keys after the focused button is disabled, and a cut that's let go over the buttons, over the legend or outside the window.
- A bed that's dragged back to its own place, Enter held down on Beds, and a quick double tap on Beds or Done.
- 53 runs to the end, 30 of them with trenches cut as deep as the blade goes. There was no panic, no step was over 6 mm, every push took some work, and no sand topped the far end.

### Bugs

1. **On a phone, a tap that just misses a Wet switch throws the range away.**
   - *Input:* On a touch screen of 390 by 800, Rewind, push 40 times and open Beds. Tap 6 pixels to the left of Teal's Wet switch, in the blank before its slider. The switch is only 24 by 14 pixels.
   - *Right:* Teal is wetted, as it is by a tap 3 pixels off, or else nothing happens. The ticket asks for a switch that keeps the range, and that's in reach at this size. A fingertip is far wider than this miss.
   - *Seen:* Teal goes from 10 mm to 16, and stays dry. The box lies flat at "0.0 cm", out of sight behind the drawer, and that can't be undone. No swipe is needed, so mending the first bug above may not mend this one.
2. **With the browser's text set larger, the legend hides the comparison.**
   - *Input:* Set Chromium's font size to 24 pixels, which is its "Very large", and open the page at 1280 by 720. Rewind, push 60 times, Keep, Rewind, turn the wind on, and push 60 times.
   - *Right:* "116% of kept" and "First slipped differently at 4.8 cm" can be read, as they can at the usual size. They're the experiment's result, and are given nowhere else.
   - *Seen:* The legend lies over both lines, and leaves "11" and "Fi". It covers the far end of the kept box too. At 20 pixels, which is "Large", it covers the last 28 pixels of the comparison.
3. **During the tour, pointing at a bed in the legend traces other beds.**
   - *Input:* Open the page with nothing saved. Rest the mouse on Coral in the legend for 40 seconds, and don't click.
   - *Right:* Coral stays traced. README.md says that you can take over at any time, and lists pointing at a bed in the legend as one way. The page's first hint invites pointing too.
   - *Seen:* Coral is traced until the wall is all the way in, after about 25 seconds. Then nothing is, and then Brick, Cream, Teal and the rest in turn, with the mouse still on Coral. Moving onto Coral just then doesn't trace it either. Then the range is rewound.

### For the owner to decide

- **Should a wobble on the knob undo the shaving?** At 1280 by 720, push 40 times, shave the peak down to 8.5 cm, and wet Brick. Take the knob, slip 3 pixels to the left, and come back. The wall is where it was, but the peak is 11.5 cm again, nothing is shaved, and Brick is dry. It's the rule that the review above asks about, but it takes no deliberate pull, and shaving and then dragging is the spec's own experiment.
- **Should Beds open with the focus on a recipe?** Push 40 times, click Beds and press Space, or reach Beds by keys and press Enter twice. That pours Thrust belt, and the range is gone, though those were its beds already.
- **Should Forget and a second Keep ask first, or be undoable?** At 844 by 390, Done lies right over Forget, and a second tap on it after about half a second deleted the saved run. At 390 by 664, such a tap on Beds removed Cream, and the range with it. After a reload, Right and then K replaced a saved run of 150 pushes with a run of one.
- **Should the rows in Beds show their beds' names?** The legend, the trace and the ticket all say "Brick" or "Coral", but a row shows only a swatch. On a phone the drawer covers the legend, so wetting a named bed means telling its color from memory.
- **Should a short window lose every live figure?** At 1093 by 500, which is about what a 1366 by 768 laptop leaves at 125%, there's no peak, width, chart, comparison or legend. So nothing outside Beds and the trace says "wet", or counts the cells.
- **Should a stroke that starts under the box paint it?** At 1280 by 720, a stroke from y = 528 up through all the beds paints a marker. One from y = 532, which is still well above the strip, paints nothing.
