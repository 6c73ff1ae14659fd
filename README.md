# Crumpling Sand Into Mountains

This page is a geology teacher's squeeze box, for showing how mountains form. A wall pushes into flat beds of colored sand, and they fold and fault into a range. The glowing line is the fault that's slipping, or about to. The strip under the box shows every cell where it first lay, with the faults that cut it and the gaps that were shaved off. You can change the beds, wet them, shave the peaks or paint a marker, and compare one run with another.

It needs a browser that has WebGPU. Any other shows "This page needs WebGPU."

## A first experiment

Run `stet run` in this folder, and open http://127.0.0.1:8080 in a window of about 1280 by 720. The page opens on a range that it's already pushing. If it opens on two boxes, a run was saved before, so press **Forget** and reload.

This experiment asks what the wind does to a range.

1. Press **Rewind** within half a minute, before the page goes on to other beds. If you're too late, reload. The beds end up flat. Under the title, Shortened reads "0.0 cm 0%", Highest peak reads "6.0 cm" and Width reads "0.0 cm".
2. Press **Push**, and wait 50 seconds for the wall to stop. The figures now read "45.0 cm 47%", "13.7 cm" and "47.4 cm".
3. Press **Keep**. A copy of this run appears above the live one.
4. Press **Rewind**, and wait until both boxes lie flat.
5. Press **Wind** and then **Push**, and wait for the wall to stop again. The figures read "45.0 cm 47%", "12.6 cm" and "39.0 cm". The kept box says "Peak 13.7 cm", "Width 47.4 cm" and "0 shaved".

So the wind has left a lower and narrower range. Beside the chart, "60% of kept" says that the last push took less work, and "First slipped differently at 4.8 cm" says when the two runs' faults parted. In the legend, Coral has "1,857 + 1,343 shaved", which makes the 3,200 cells that were laid. Now point at any bed, and threads lead back to where it lay.

## What's proved, and what's only tested

`stet prove` proves these for any beds, and for any order of pushes, shaves, wettings, dryings and rewinds, with or without the wind:

- No cell is ever lost or copied. Each remembers where it was laid, and each bed keeps its exact count.
- Each push takes the easiest path, and wears just the cells on that path.
- Slumping and shaving touch only the tops of columns, and water only makes its own bed slippery.
- Pulling the wall back restores the very box that was there, and a finished Rewind restores the box as it was laid.
- A kept run shows exactly the boxes that it had, and the share of work and the first differing slip are worked out rightly from those.
- Only Keep, Swap and Forget change the kept run or the saved one, and a run with no push is never saved.

`stet test` only tests the rest. That includes the formulas for work, the look of the folds and faults, finding a marker's pieces and choosing its label, and reading a saved run back. It also includes all of the page itself: that each button, key, switch and drag asks for the right thing, that the words and the picture show the result, and that it all fits the window. The proofs don't rule out a crash.

The page hasn't been run on a real GPU or a real phone. Its tests use a GPU that's drawn in software, and touch has only been tried in Chromium.

## The exact rules

What runs from *Proved* to a list of files is proved in those files. All the rest is only tested.

### The sand

The sand is 320 columns of cells, each 3 mm wide and 1 mm high. A *slip path* starts at the foot of the wall, and ends at the surface or the far end. From column to column it drops at most one cell or climbs at most three, and that rise changes by at most one. Its work is the rubbing along it, the lifting of the sand on it, and the bending of that sand where it turns.

- *Proved:* A cell is just the number of the spot where it was laid. It's always in exactly one place, in the box or among the shavings, and its recorded place is just where it is. A bed's two figures count its cells in each (sand, poses, census).
- *Proved:* Each push is one slip, then three slumps, then the wind if it's on. No path takes less work than the slip's, and just the sand above it moves a column along. Less friction always makes a cell easier to slide (history, paths, slip, sandbox, effort).
- *Proved:* A push adds one slip to just the cells on its path. The next is chosen on the friction under each cell, which is that of the cell or of what it lies on, whichever is weaker, less the wear from its own slips. So a cell that has slipped always slides more easily than if it never had, and later slips never add to its friction. Slumps and shaves change no bed, strength or wear (sandbox). Wear levels off at 45%.
- *Proved:* A slump moves only the top cell of a ledge that's over three cells high, onto the lower side, one ledge after another from the wall. It leaves all but the top two cells of each column in place. Unless there's no such ledge, and nothing moves, the sand ends up lower on the whole (slopes, sand).
- Bending leaves a *step*: ten cells in a row up one column, whose neighbors as laid are ten in a row up the next. Its height is how far the two rows have slid past each other. Sand *jams* where a step climbs 6 mm away from the wall or drops 3 mm, and where it has risen 6 mm up the wall itself. Bending it any farther takes far more work, so the fold spreads or a new fault breaks, one after another. Dropping off a path's tip counts as a bend, and so does climbing the far end.
- No step is over 10 mm after any push. The tallest was 6 mm in over 6,000 runs of the recipes, their variants and drawn stacks, some with wind, blade or water. A jam is a cost and not a ban, so a taller one isn't ruled out.

### Moving the wall

- Left alone, and with no run kept, the page tours five recipes until you take over.
- To push, drag the brass knob, run the motor (P), or use the arrow keys. A held wall goes just as far as the pointer does.
- *Proved:* Pulling the wall back restores the very box that the wall left there, with its wear, its shavings and its wet beds (history, timeline). So a bed that was wetted after push 40 is still wet at 40 and dry at 39, and pushing on from there leaves it dry. A notch or a wetting from before the first push stays, so that it can be tried again. Paint always stays on, also on the cells that come back.
- **Rewind** (R) is disabled only when the wall is all the way out and nothing is shaved or wet. If it's interrupted, it's just a pull. *Proved:* If it finishes, every cell is where it was laid, unworn and dry (world).
- A wobble isn't a pull. Until the pointer has first been more than 10 pixels left of where it took hold, the wall goes no farther back than where it was taken, and a push that was under way is finished.
- Held at the window's left edge, the wall runs all the way out. If it was taken too near the edge to be pulled 10 pixels, that starts after a second.
- While one finger has hold of the wall, the blade or the brush, any others are ignored.

### Beds and water

- **Beds** stacks up to eight strong, weak and slippery ones, or pours a recipe. Any change there but a Wet switch starts the box afresh, with every bed dry. Each *laying* gives every spot a *flaw*, a small random change to its cell's strength.
- Any number of beds can be **Wet**, except one that was laid slippery, whose switch is disabled. Tab reaches a switch and Space works it, and the switches follow the box. The legend and the trace say "wet" in place of the bed's kind, and wet sand is darker and glistens, in the box and in the strip.
- *Proved:* A wet bed is exactly as strong as a slippery one laid in its place, and a dry one exactly as strong as it was laid, cell for cell. Water never makes a cell stronger, and doesn't spread (sandbox).
- *Proved:* A switch wets or dries its own bed in the live run, and changes nothing else. No push, slump or shave wets or dries one. It counts from the next push, and one that's under way finishes as it began. With the wall standing still, the coming slip changes at once (sandbox, timeline, world).

### The tools

- **Trace** (1) follows the bed that you point at in the box, the strip or the legend back to where it lay, and says how far the cell has come. *Proved:* The cell that's found at a column and row is the one that's there, or in the strip, the one that was laid there, and its bed is the one that it was laid in (panels, tracing).
- **Shave** (2) drags a blade across the peaks. *Proved:* A shave moves just the tops of columns to the shavings. The blade cuts a flat notch with sloping sides, never bares the floor or cuts below where it's held, and takes no sand unless it touches some (sandbox, erosion).
- **Wind** (W) shaves a little at each push. *Proved:* It takes one cell off each column that's higher than its gust, and never reaches the plain (erosion).
- **Paint** (3) draws a marker. There are four paints, and while all are in use, the hint says that the next marker replaces the oldest. The marker that's there at the start counts, and so does a single dab. **Wipe** takes off all of the live run's markers.
- *Proved:* The pointer only holds the blade or the brush while that tool is picked, so picking another ends a cut or a stroke (world).

### The figures and the labels

- *Proved:* The cells' places, the beds' counts, the chart's figures and the coming slip are never out of date. **Width** runs from the wall to the far side of the last column that's higher than the beds were laid (timeline, sand).
- The labels and the picture follow each change to the sand or the paint. Wherever heights are stretched, in the boxes or in the strip, the page says by how much.
- A marker's *piece* is ten or more painted cells that still hold together. Two pieces are *related* if unbroken paint joined them, by any route, when it was painted, so the parts of a stroke that crossed a valley aren't. A marker has a label just when it has two related pieces in the box. The label measures a tie between the middles of two cells, and counts all of the pieces.
- **"Torn 6.7 cm apart"** gives the widest tear that can still be measured. A wider one may have lost its ends. The tear between two pieces is the least distance between two of their cells that were painted touching, and a crumb stands in for the nearest cell of a piece, up to four cells along the paint. A shaved cell is no crumb, so shaving some of a tear's end can widen it.
- **"Gap of 1.7 cm",** with "ends lost", means that no tear can be measured, because the torn ends are gone or the blade alone cut the marker. Each piece has a shortest distance to a related piece, and the gap is the largest of those. It isn't how far the fault slipped.
- *Proved:* A tear or a gap is the distance between two of the marker's cells that are in the box, and a tear is measured only through paint that's still there. The search for a gap finds one just when it's given two related pieces, and it runs from one to the other (markers, gaps). Which cells touched, the pieces, and the choice of tear or gap are compared with a slow model.

### Comparing two runs

- *Proved:* **Keep** (K) copies the live run, if it has a push, in place of any that's kept: its beds, its box after every push, its markers and its wind switch. A push that's under way counts as made. **Forget** drops the kept run. **Swap** (S) exchanges the two whole, stops the wall at the last push of the run that's now live, and ends any drag. While the page is open, no other command changes the kept run, nor does a press, a drag, new beds, water or the passing of time (keeping, toolbar, world, pointer).
- *Proved:* The kept box shows the push that the live wall has begun, or else its own last one. There it shows exactly the box that it had, with its wet beds and its own markers (runs, world). Past its last push, it says where it ends.
- The kept box lies above the live one, at the same scale. When it comes or goes, a cut or a stroke ends, but a held wall stays where it is. The legend and the strip describe the live run, and the chart draws the kept run's work as a dashed line on the same scale. Each marker's label is then one line above its box's peak, and a kept one has a dashed edge.
- *Proved:* While a run is kept, new beds reuse its laying, so the same beds, with the same ones wet, are just as strong, cell for cell (world, sandbox). The same pushes, shaving and wetting then give the same box. With no run kept, each laying is fresh.
- *Proved:* "60% of kept" is the work of the current push as a share of the kept run's, to the nearest percent, if both have made it. "First slipped differently" names the first push whose two paths differ at all, among those that both have made up to the wall (comparison). The page gives the shortening after that push.
- Trace rings, in both boxes, the cell that was laid at one spot, and gives each one's bed and journey. *Proved:* The spot has a bed in just those runs that laid a cell there (tracing).

### What's saved

- Keep and Swap save the newly kept run, and Forget drops it. *Proved:* A run with no push is never saved, and only Forget, or a Keep or Swap that saves a run, gives up the saved one (saved_run, app). Another tab can do the same, which counts here only at the next reload.
- If the browser won't save a run, the page says so and keeps it until it closes, and the run that it replaced doesn't come back.
- A reload loses the live run, and brings back the saved one with the same cells, wear, wet beds and slip at every push, and the same markers. The page opens with no tour and no wind, the wall out, and that run's beds lying flat and dry in the live box, in the same laying. The largest run takes 3.3 MB.
- A saved run is made again, push by push, as the page opens. It's ignored if it can't be read, or if a push comes out with other heights, work or count of shavings, as it might in a later version. One from before beds could be wetted opens dry.

### Small windows and phones

- With one box or two, at 1280 by 720 and 390 by 800, the ranges and the buttons are in view, and no tag covers the chart or a figure. In any window, the markers' labels stay in view and apart.
- On a phone, from 360 to 430 pixels wide and 500 to 800 high, any recipe's sand spans at least half of the window's width once the view is at rest, and no button covers the strip. That's tested for peaks of up to 21 cm, and the tallest in 295 layings of the recipes was 20.
- A window that's 520 pixels high or less hides the legend, the figures, the chart and the comparison. To make room in a narrow one, the legend gives way first, then the hint, and then the other three, which two boxes can hide on a phone up to about 570 high. That goes by the window and the number of boxes and beds, so nothing comes or goes as the wall moves.
- In Beds, a swipe that goes mainly up or down changes nothing, unless it starts on a row's handle, and nor does a tap that stops the drawer's scrolling. So a thickness that a finger sets counts only when it lifts. A finger can set every thickness in a window as narrow as 320 pixels, and a tap up to 10 pixels outside a Wet switch works that switch or does nothing.

## Limits

- It's a toy model. Faults only lean one way, and folds never overturn. When a slippery bed lies partway up, the sand at the foot of the wall is sliced into rubble, where one bed can meet another at a ragged edge. On Thrust belt with Teal slippery, 600 layings left that upright for 13 mm at most, and usually for 6.
- Wear stays with the cell and not with the place, so a path isn't weaker after every push. A cell's friction can rise if it comes to lie on stronger sand, or if a bed is dried.
- Shaving moves the next fault in the examples that are tested, but it doesn't always, and on Two stories it seldom does.
- A slippery floor only tends to make a longer and lower range, which is tested on each recipe after 60 pushes. It may not show in the first 30 pushes or so, and now and then it's reversed later. Once the range meets the far end, it can only grow upward: Thrust belt on a slippery bed is lower at 40, 75 and 110 pushes, but at 150 it's 144 mm against 137.
- Wipe, any change in Beds but a Wet switch, a recipe, a fifth marker, Forget and a second Keep can't be undone.
- Beds opens with the focus on the first recipe, so Space pours that, and the range is gone.
- A stroke that starts more than 30 pixels under the box doesn't paint the box, even if it goes on up through the beds.
- Pointing at a bed in the legend doesn't end the tour, which goes on to trace other beds and rewind. A click or a key does end it.
- The blade, the brush and tracing a single cell need a pointer. Keys can shave by the wind, follow the marker that's there at the start, and trace a whole bed from the legend, if that's shown.
- The layout counts on the browser's usual font size. At 1280 by 720, the legend covers the end of the comparison when that's "Large", and nearly all of it and the far end of the kept box when it's "Very large".
- On a phone, a tall range or several labels can leave a label no room but over the sand, and beds that are deeper than any recipe's can span less than half of the width. Where the hint has given way, only Paint's tip warns of a fifth marker.
- A swipe that sets off sideways from a slider and then turns up or down changes nothing, but the browser doesn't scroll for it either.
- Opening with a saved run takes about half a second longer than usual, and three seconds longer for the thickest beds under four coats of paint. Each wetting or drying in it adds a few milliseconds.

## The code

It's all in site/src.

- **The sand's rules** are in whole numbers, in sand, slopes, beds, folds, effort, paths, slip, sandbox and census.
- **A run** is in history.stet, which has the box after each push, and timeline.stet, which glides through those. In runs.stet, a run that's on show is an `Exhibit`, whether it's live or kept. saving.stet writes a run as text, and saved_run.stet says when.
- **All that changes** as the page runs is in world.stet and its parts. One of those, showcases.stet, pairs each exhibit with its box.
- **The picture** is drawn by scene.stet, where camera.stet and layout.stet put it. The words over it are in header, captions, legend, marker_labels and trace_tag.
- **The page** is app.stet, with toolbar.stet and bed_editor.stet. fingers.stet says when a touch counts in Beds.

A file's tests are beside it, and a subject that spans files has its own: knob, phone, fit, two_boxes, wetting, wet_switch and seams. Their helpers are in stacks.tests for beds, worlds.tests for a world, drawn.tests for random steps, pages.tests for the page and looking.tests for its picture. The spec functions and the slow models, such as plain_marker.tests, `tallest_step` and `least_by_trying`, stay apart from the code that they check, however alike they look.

The page uses Stet's look, icons, dialog, tooltips, shortcuts and extra/sortable. It leaves out these parts that might have fit:

- extra/data_table, because the legend is a list of buttons that has to stay in the order of the beds.
- extra/undo, because the picture glides between the last two stages, and a History doesn't show its earlier ones.
- extra/zoomable, because the camera follows the wall by itself, and dragging belongs to the tools.
- extra/gestures and extra/sortable/dragging, for a finger on a thickness slider, because the browser has to keep both its own slider and its scrolling.
- extra/panes, because the two boxes are in one picture and must keep one scale.
- widgets/toasts, because a failed save has to be said for as long as it's true, without covering a button.
- storage.slot, because it follows other tabs, and the kept run mustn't.
