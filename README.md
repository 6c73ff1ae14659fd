# Crumpling Sand Into Mountains

A geology teacher's squeeze box, drawn in the browser by WebGPU. A wall pushes into flat beds of colored sand, and they fold and fault into a mountain range. The glowing line is the fault that's slipping. The strip under the box shows every cell where it first lay, with the faults that cut it and the gaps that were shaved off.

    stet run     # serves it at http://127.0.0.1:8080
    stet prove   # proves the claims
    stet test    # runs the tests

Left alone, and with no run kept, it tours five recipes. At any time you can take over:

- **Push.** Drag the brass knob, run the motor (P), or use the arrow keys. Pulling the wall back undoes the pushes, and any shaving, wetting or drying since. A wobble doesn't: until the pointer has first been more than 10 pixels left of where it took hold, the wall goes no farther back than where it was taken, and a push that was under way is finished. Held at the window's left edge, the wall runs all the way out. If it was taken too near the edge to be pulled that far, that starts after a second. A notch that was cut before the first push stays, so that one valley can be tried again, and so does a bed that was wetted then.
- **Rewind** (R). It gives back the box just as it was laid, with nothing shaved and every bed dry. If it's interrupted, that first notch or wetting stays. It's disabled only when the wall is all the way out and nothing is shaved or wet.
- **Lay beds.** Stack up to eight strong, weak and slippery ones, or pour a recipe. That starts the box afresh, with every bed dry. A swipe that goes mainly up or down changes nothing, unless it starts on a row's handle, and nor does a tap that stops the drawer's scrolling. So a thickness that a finger sets counts only when it lifts.
- **Wet** a bed, by its switch in Beds, which Tab reaches and Space works. The run goes on from where it is. A tap up to 10 pixels outside a switch works that switch or does nothing.
- **Trace** (1). Point at a bed in the box, the strip or the legend. Threads lead back to where it lay.
- **Shave** (2). Drag the blade across the peaks, and the next fault jumps. The wind (W) shaves a little at each push.
- **Paint** (3). Draw a marker. It's labeled with how far its pieces have been torn apart, or with the gap that's left between them. Paint stays on through a rewind, also on the cells that come back. There are four paints, and while all are in use, the hint says that the next marker replaces the oldest.

While one finger has hold of the wall, the blade or the brush, any others are ignored. Picking another tool ends a cut or a stroke.

The header's **Width** runs from the wall to the far side of the last column that's higher than the beds were laid. Wherever heights are stretched, in the boxes or in the strip, the page says by how much.

On a phone, from 360 to 430 pixels wide and 500 to 800 high, any recipe's sand spans at least half of the window's width once the view is at rest, and no button covers the strip. To make room in a narrow window, the legend gives way first, then the hint, and then the figures. That goes by the window and the number of boxes and beds, so nothing comes or goes as the wall moves.

## Wetting a bed

- A wet bed is as slippery as a slippery one. That goes for all of its cells, wherever they've got to, and each keeps its flaw and its wear. The water doesn't spread. Switched off, the bed is of its own kind again. Any number can be wet, except one that was laid slippery, whose switch is disabled.
- It counts from the next push, and one that's under way finishes as it began. With the wall standing still, the glowing line shows the new coming slip at once. The wall, the motor, the wind, the markers and the chart so far are left alone.
- The water is part of the box, as a notch is, and isn't a setting like the wind. So a bed that was wetted after push 40 is still wet when the wall is pulled back to 40, and dry at 39. Pushing on from there leaves it dry. The switches follow the box.
- The legend and the trace say "wet" in place of the bed's kind. Wet sand is darker and glistens, in the box and in the strip.
- Only the live run can be wetted. A kept run has its beds wet at just the pushes where they were, also after a Swap or a reload.

## Comparing two runs

- **Keep** (K) copies the run so far: its beds, its box after every push, its markers and its wind switch. A push that's under way counts as made. It needs a first push, and it replaces any run that's kept already. When the second box comes or goes, the live one moves, so a cut or a stroke ends. A held wall stays where it is. **Forget** drops the kept run.
- **The kept box** lies above the live one, at the same scale. Its wall follows the live wall both ways, and it shows what pulling its own wall back to there would have shown. Past its last push it stands still, and says where it ends. The blade, the brush, the wind, Wipe and Rewind act only on the live run, which the legend and the strip describe. With two boxes, each marker's label is one line above its box's peak, and a kept one has a dashed edge.
- **The chart** draws the kept run's work as a dashed line, on the live one's scale. "60% of kept" compares the work of the current push, if both have made it. "First slipped differently at 4.8 cm" is the shortening after the first push whose two paths differ at all, among those that both have made up to the wall.
- **It's a fair test.** While a run is kept, new beds or a recipe reuse its *laying*, so each place gets the same flaw. After Forget, each laying is fresh again.
- **Trace** rings, in both boxes, the cell that was laid at one place, and gives each one's bed and journey.
- **Swap** (S) exchanges the two runs whole. The wall goes to the last push of the run that's now live, the motor stops, and any drag ends. The newly kept run is saved if it has a push. Otherwise what's saved stays as it was.
- **The kept run outlasts a reload.** The page then opens with no tour and no wind, the wall out, and the kept run's beds lying flat and dry in the live box, in the same laying. A saved run that can't be read is ignored. If the browser won't save a run, the page says so and keeps it until it closes, and the run that it replaced doesn't come back. Another tab's Keep, Swap or Forget counts only at the next reload.

## Limits

- Wipe, any change in Beds but a Wet switch, a recipe, a fifth marker, Forget and a second Keep can't be undone, and a reload loses the live run. The marker that's there at the start counts toward the four, and so does a single dab.
- The blade, the brush and tracing a single cell need a pointer. Keys can shave by the wind, follow the marker that's there at the start, and trace a whole bed from the legend, which a short window or a small phone hides.
- A window that's 520 pixels high or less hides the header's figures, the chart and the comparison. With two boxes, so can a phone's that's up to about 570. Where the hint has given way, only Paint's tip warns of a fifth marker. On a phone, a tall range or several labels can leave a label no room but over the sand, and beds that are deeper than any recipe's can span less than half of the width.
- The layout counts on the browser's usual font size. At 1280 by 720, the legend covers the end of the comparison when that's "Large", and nearly all of it and the far end of the kept box when it's "Very large".
- Pointing at a bed in the legend doesn't end the tour, which goes on to trace other beds and rewind. A click or a key does end it.
- Beds opens with the focus on the first recipe, so Space pours that, and the range is gone.
- A stroke that starts more than 30 pixels under the box doesn't paint the box, even if it goes on up through the beds.
- A swipe that sets off sideways from a slider and then turns up or down changes nothing, but the browser doesn't scroll for it either.
- A saved run is made again, push by push, as the page opens. That takes about half a second longer than the usual opening, and three seconds longer for the thickest beds under four coats of paint. Each wetting or drying in it adds a few milliseconds. If a later version changes how the sand moves, a run that no longer comes out the same is ignored.
- Wear stays with the cell and not with the place, so a path isn't weaker after every push. Now and then the friction along it rises a little.

## How it moves

The sand is 320 columns of cells, each 3 mm wide and 1 mm high. At each push, all the sand above one *slip path* moves a column along. A path starts at the foot of the wall, and ends at the surface or the far end. From column to column it drops at most one cell or climbs at most three, and that rise changes by at most one. Its work is the rubbing along it, the lifting of the sand on it, and the bending of that sand where it turns. After a push, steep slopes slump.

Sand bends by sliding up or down past the next column, and that leaves a *step*: ten cells in a row up one column, whose neighbors as laid are ten in a row up the next. Its height is how far the two rows have slid past each other. Sand *jams* where a step climbs 6 mm away from the wall or drops 3 mm, and where it has risen 6 mm up the wall itself. Bending it any farther takes far more work, so the fold spreads or a new fault breaks. Dropping off a path's tip counts as a bend, and so does climbing the far end.

It's a toy model. Faults only lean one way, and folds never overturn. When a slippery bed lies partway up, the sand at the foot of the wall is sliced into rubble, where one bed can meet another at a ragged edge. On Thrust belt with Teal slippery, 600 layings left that upright for 13 mm at most, and usually for 6.

## What a marker's label says

A *piece* is ten or more painted cells that still hold together. Two pieces are *related* if unbroken paint joined them, by any route, when it was painted. The parts of a stroke that crossed a valley aren't. A marker has a label just when it has two related pieces in the box. Its figure is the distance between the middles of two of its cells there, which a tie joins, and beneath that it counts all of its pieces.

- **"Torn 6.7 cm apart"** gives the widest tear that can still be measured. A wider one may have lost its ends. The tear between two pieces is the least distance between two of their cells that were painted touching, and a crumb stands in for the nearest cell of a piece, up to four cells along the paint. Shaved cells play no part: they aren't crumbs, and no route along the paint passes through one. So shaving some of a tear's end can widen it, since it's then measured between the cells that are left.
- **"Gap of 1.7 cm",** with "ends lost", means that no tear can be measured, because the torn ends are gone or the blade alone cut the marker. Each piece has a shortest distance to a related piece, and the gap is the largest of those. It's only what's left between the pieces, and not how far the fault slipped.

## The rules

These are proved for any beds, and for any order of pushes, shaves, wettings, dryings and rewinds, with or without the wind. The proofs don't rule out a crash, and they stop short of the page itself. So for every rule here, it's only tested that each button, key, switch and drag asks for the right thing, and that the words and the picture show the result.

- **Every cell remembers its original position.** A cell is just the number of the place where it was laid. Each one is always in exactly one place, in the box or among the shavings (sand.stet).
- **The place that's recorded for each cell is just where it is,** and a shaved one has none (poses.stet, timeline.stet). The cell that's found at a column and row is the one that's there, or in the strip, the one that was laid there (panels.stet). The bed that's traced from a cell is the one that it was laid in (tracing.stet). How cells glide and lean between pushes, and how far the trace says that one has come, are only tested.
- **Every bed keeps its exact number of cells,** counting any that were shaved off. One of its two figures counts its cells in the box, and the other its cells among the shavings (census.stet).
- **Each push uses the easiest path.** No path of the kind described above takes less work than the one that's chosen (paths.stet, slip.stet). The push moves just the sand that's above that path (sandbox.stet). Less friction always makes a cell easier to slide, but otherwise the formulas for work are only tested, and so is finding where the sand is jammed.
- **Each slip weakens its path** (sandbox.stet). A push adds one slip to each cell that lies on its path, and to no other. The friction under a cell is that of the cell or of what it lies on, whichever is weaker, less the wear from its own slips. The next push is chosen on that friction. So a cell that has slipped always slides more easily than if it never had, wherever it has got to. Later slips never add to its friction, but may take nothing more off it. The wear goes with the cell and not with the place, so its friction can rise if it comes to lie on stronger sand, or if a bed is dried. That wear levels off, at 45%, is only tested.
- **Wetting or drying a bed moves no cell, and changes no cell's wear** (sandbox.stet). It switches just that bed. The earlier boxes, the slip that's under way, the wall, the motor, the wind, the markers, the chart so far and the kept run stay as they were (timeline.stet, world.stet). A push, a slump or a shave wets and dries nothing, and new beds are all dry.
- **A wet bed is exactly as strong as a slippery one laid in its place, and a dry one exactly as strong as it was laid,** cell for cell, whatever is wet or has been (sandbox.stet). Water never makes a cell stronger, or changes the strength of another bed's. With the wall standing still, the coming slip is at once the easiest for the box as it now is (timeline.stet).
- **A slump moves only the top cell of a ledge that's over three cells high,** onto the lower side, one ledge after another from the wall (slopes.stet, sand.stet). It leaves all but the top two cells of each column in place. If there's no such ledge, nothing moves, and otherwise the sand ends up lower on the whole.
- **A shave takes just the tops of columns,** and adds them to the shavings (sandbox.stet). The blade cuts a flat notch with sloping sides, and never bares the floor or cuts below where it's held. If it touches no sand, it takes none, and the pointer only holds the blade or the brush while that tool is picked (world.stet). The wind takes one cell off each column that's higher than its gust, and never reaches the plain (erosion.stet). The gusts' exact heights are only tested. Neither a shave nor a slump changes the beds, or any cell's strength or wear.
- **Each push is one slip, then three slumps, then the wind if it's on** (history.stet). Pulling the wall back restores the very box that the wall left at that place, with its wear, its shavings and its wet beds. The cells' places, the beds' counts, the chart's figures and the coming slip are never out of date (timeline.stet). How far the keys, the motor and a drag move the wall is only tested.
- **A finished Rewind leaves every cell where it was laid, unworn and dry,** whatever was pushed, shaved or wetted, and each cell is as strong as it was laid (world.stet). It's only tested that a Rewind does finish, and that pulling the wall out by hand leaves a notch that was cut before the first push.
- **A tear is measured only through paint that's still in the box** (markers.stet). Its two ends are joined by a short chain of cells that were painted touching, and none of those has been shaved. Which cells touched is only tested.
- **The width of a tear or a gap is the distance between two of the marker's cells that are in the box** (markers.stet). The search for a gap finds one just when it's given two related pieces, and that gap runs from a cell of one to a cell of the other (gaps.stet). Finding the pieces and which are related, that no tear is missed, and that the label gives the right tear or gap are only tested.
- **A kept run shows, at each push, exactly the box that it had there,** with its own markers, so the rules above hold for it too (runs.stet). It shows the push that the live wall has begun, or its own last one (world.stet).
- **While the page is open, only Keep, Swap and Forget change the kept run.** No other command does, nor a press, a drag, new beds, water or the passing of time (toolbar.stet, world.stet, pointer.stet). Keep copies the live run just when it has a push, Swap exchanges the two, and Keep and Forget leave the live run alone (keeping.stet).
- **Only Forget, or a Keep or Swap that saves a run with a push, gives up the saved run,** and a run with no push is never saved (app.stet). If the browser refuses the new run, the old one goes all the same, and another tab can do any of this too. That the run that's saved is the kept one, and that it outlasts a reload, are only tested.
- **While a run is kept, each place has the same flaw in both runs** (world.stet). A flaw is a small random change to the strength of the cell that's laid there. So the same beds, with the same ones wet, are just as strong, cell for cell (sandbox.stet). It's only tested that the same pushes, shaving and wetting then give the same box, and that with no run kept, new beds get different flaws.
- **The first push whose paths differ is the one that's reported,** and "60% of kept" is the live push's work as a share of the kept one's, to the nearest percent (comparison.stet). The width ends at the last column that's higher than the beds were laid (sand.stet). A traced place has a bed in just those runs that laid a cell there (tracing.stet).

The rest is only tested:

- A run that's saved and read back has the same cells, wear, wet beds and slip at every push, and the same markers. One that was saved before beds could be wetted still opens. That's tested on drawn runs and on the largest, whose text is 3.3 MB. Each reading checks that every push comes out with the heights, the work and the count of shavings that were saved.
- With one box or two, at 1280 by 720 and 390 by 800, the ranges and the buttons are in view, and no tag covers the chart or a figure. That's tested on a few stacks of beds, from the thinnest to the thickest, and on drawn markers.
- On a phone, the sand fills half of the width and the strip is clear. That's tested at every height and at eight widths, on each recipe and on drawn peaks of up to 21 cm. The tallest in 295 layings of the recipes was 20 cm.
- **No step is over 10 mm after any push.** That's tested on the recipes, on Thrust belt with Teal slippery and Brick weak or strong, and on drawn stacks of beds, some of them wetted and dried on the way. **The tallest that's left is 6 mm,** in 300 layings of each of those seven, and in 3,000 drawn stacks, half of them in the wind or under the blade, and in 1,000 more with water. A jam is a cost and not a ban, so a taller one isn't ruled out.
- Faults break one after another, and shaving moves the next fault. Each is tested on a few examples. Shaving doesn't always move it, and on Two stories it seldom does.
- A slippery floor tends to make a longer and lower range, which is tested on each recipe after 60 pushes. It's only a tendency. It may not show in the first 30 pushes or so, and now and then it's reversed later. Once the range meets the far end, it can only grow upward: Thrust belt on a slippery bed is lower at 40, 75 and 110 pushes, but at 150 it's 144 mm against 137.
- A marker's pieces, each of its tears, its gap and its label are compared with a slow model, after random strokes, pushes, shaves and rewinds, and on random patches of paint under ragged faults.
- A wobble on the knob undoes nothing, a held wall otherwise goes just as far as the pointer does, a second finger changes nothing, and the markers' labels stay in view and apart. Each is tested on random gestures or windows.
- Scrolling Beds, or aiming at a Wet switch, never starts the box afresh. That's tested with swipes of six shapes from every part of a row, and with taps all round a switch. A finger can set every thickness in a window as narrow as 320 pixels.
- Paint stays on through a rewind, and the labels and the picture follow each change to the sand or the paint.
- All that the page shows. app.tests opens it with a GPU that's drawn in software, reads its text, and looks in the picture for the beds, faults, wall, threads, blade, dust and paint, as wet_switch.tests does for the water. It hasn't been run on a real GPU or a real phone, and touch has only been tried in Chromium.

## The code

It's all in site/src. The rules are in whole numbers, in sand, slopes, beds, folds, effort, paths, slip, sandbox and census. history.stet keeps the box after each push, timeline.stet glides through those, and world.stet has all that changes as the page runs. runs.stet shows a kept run through a timeline of its own, and saving.stet writes one as text. scene.stet draws all that where camera.stet and layout.stet put it, and app.stet is the page.

The page uses Stet's look, icons, dialog, tooltips, shortcuts and extra/sortable. It leaves out these parts that might have fit:

- extra/data_table, because the legend is a list of buttons that has to stay in the order of the beds.
- extra/undo, because the picture glides between the last two stages, and a History doesn't show its earlier ones.
- extra/zoomable, because the camera follows the wall by itself, and dragging belongs to the tools.
- extra/gestures and extra/sortable/dragging, for a finger on a thickness slider, because the browser has to keep both its own slider and its scrolling.
- extra/panes, because the two boxes are in one picture and must keep one scale.
- widgets/toasts, because a failed save has to be said for as long as it's true, without covering a button.
- storage.slot, because it follows other tabs, and the kept run mustn't.
