# Paper Crane for Site Plans

Makes a scale cut-out of a mobile crane, to slide over a printed site drawing. There are two pieces: a base with the outrigger pads and the tail swing, and an arm that turns on a pin, marked in color with how far out each load may go.

**It's only a planning aid.** It knows nothing of ground, wind, height, boom clearance or power lines. The sample crane, the Origami OC-1000, is fictional.

1. Choose **Start my own crane**, and enter the drawing's scale, the crane, its chart and the day's loads. In a job in feet, a length can be typed as `13' 9"`.
2. Drag the arm to spin it, and the base to move it around the practice site, or use the sliders.
3. To try half outriggers or another boom, **Add a setup**. Give each load its needed radius, and the comparison shows which setup does the day's lifts.
4. Print in landscape at 100%, on A4, A3, Letter or 11 × 17. Measure the check rulers.
5. Glue any joins, cut out both pieces, and push a pin through the crosshairs.

It has no server, and keeps the job in the browser. **It may need a network to open,** so open it or print before going where there's no signal. It's written in Stet, whose pages are experimental, and it has only been tried in Chromium.

    stet run --watch                  # serves the page
    stet prove --thorough             # proves the claims
    stet test --thorough --scripts    # needs Node 22.15 or later, and Chromium
    stet release                      # writes the site to site/dist

## The rules

### Proved

These hold for whatever is typed, but **they take her figures as she typed them.** A miscopied figure that can still be read, such as `10"` for `10'`, counts as true. The gaps that several rules share are under [Where the proofs stop](#where-the-proofs-stop).

Below, a *plan* is what the page has read from the form for one setup. A *mark* is how far out a load may go, and the arm shows it by a *band* of color and a numbered *badge*. The *working* is the printed arithmetic.

**From the job to one setup** (form/draft.stet, form/setups.stet)

- **Typing in a setup, confirming a figure, and adding or removing a row or a setup leave every other setup just as it was,** flags and all. A new setup has the chosen one's measures, hook and radii, and a blank name and capacities. Undo and starting over are only tested.
- **Each setup is read as it would be alone in the job, unless its name clashes.** Then it has no crane, and a problem at its name. Which names count as the same is only tested.

**From the form to a plan** (form/numbers.stet, form/reading.stet, rules/chart.stet), for a setup alone

- **A bare number is that many meters or feet, and a job in meters takes nothing else.** However a length is written, it's from 0.01 to 999.99.
- **The plan holds every chart row that was typed, and no other.** The scale, the crane's measures, the hook, the percentage, and each load's name, weight, rigging and needed radius are the ones in their own boxes.
- **A complete form is never refused,** whatever is wrong with its loads. One with a mistake in the scale, the crane or the chart gives no crane, and at least one problem. A mistake is a figure or name that's missing, unreadable or past a limit, or a radius that's listed twice.
- **The sample's five measures and its hook are each flagged as fictional, until she makes them her own,** and no other figure is. Typing in a box, or confirming it, makes just that figure hers (form/draft.stet).
- **A plan's chart is flagged as fictional just when one of its capacities equals one of the sample's in those units,** whatever radius is beside it.
- **Every row that rises is found.** A row *rises* if it lists more capacity than the row just before it.

**From the plan to its marks** (rules/plan.stet, rules/scale.stet)

- **No mark invites an overload of the chart that she typed.** At every listed radius out to a load's mark, the load, its rigging and the hook together are within the chart, or within the percentage of it that was chosen.
- **A mark is at a radius that the chart lists,** and never between two. Its distance on paper is rounded inward, by less than a micrometer.
- **No mark ends at a row that rises.** The reach steps inward to the nearest row that doesn't. A load may still pass a rising row and end at the next, even if that one is miscopied too.
- **No load is held back for any other reason.** If the chart covers a load all the way out to a row that doesn't rise, it's marked at least that far.
- **A load has one mark, or else a warning.** The warning is that a weight is missing, if one is, and otherwise that it's too heavy for the chart's first row. Such a load gets no mark, whatever later rows list.

**From the marks to the answers** (rules/answer.stet, rules/chart.stet, compare/comparison.stet)

- **The answer is "Makes it" just when the needed radius lies from the chart's first radius out to the load's mark.** The load is then within her limit at every listed radius on the way, and **its percentage is never over that limit.**
- **The other answers, the shortfall and the percentage are as the rules below give them,** and the count of lifts is the number that make it. Apart from "Makes it", their wording is only tested.
- **Each column of the comparison has the reaches and answers of its own setup's plan,** and none if that has a mistake. **Its heading has the flag for a fictional chart just when the setup lists one of the sample's capacities,** even while it has a mistake. The rest of the heading, and the load that's named beside each answer, are only tested.

**From the plan and its marks to the pieces** (art/arm_shape.stet, art/base_shape.stet, rules/wording.stet)

- **Each mark has its load's badge,** and there are no other badges.
- **Each mark beyond the chart's first radius has a band that ends at it and carries its load,** and no band carries any other load. So a load that can't leave the first radius has no band.
- **No band starts inside the chart's first radius.** They start there, and run outward, end to end.
- **The reach in words is the mark's radius,** as in "only at 3 m" if that's the first, and a load with no mark has none.
- **The arm's ticks are the chart's radii,** and none has another's label.
- **The outriggers' measures, the pad's size and the tail swing are the plan's,** rounded outward.

**From the pieces to the sheets** (rules/joins.stet, rules/packing.stet, print/kit.stet, print/paper.stet, print/batch.stet)

- **Nothing is lost when a piece or the working is split into parts.** All of the box around it is on some part, and every part fits a sheet, clear of the margins, the heading and the rulers.
- **Splitting repeats nothing, and gives every join a flap that its neighbor fits.** The parts are numbered in order. **Placing them puts each in one place, clear of the others.** These two steps are each proved alone. That the finished sheets keep to them is only tested.
- **A setup that's printed with others gets the same parts and sheets as it would alone,** and the setups keep their order. Picking the setups, and printing every sheet under its own setup's name, are only tested.

### Where the proofs stop

The proofs are about what the page works out. None says what it shows or prints, or that it never stops with an error. So all of these are only tested:

- **That what she types lands in its own box,** and that the crane on screen is the chosen setup's.
- **Reading a number, and writing one.** No proof says that `13' 9"` is read as 13.75 ft, or that a reach or a tick's label is written without rounding. Tests compare the readers in form/numbers.stet with plain models on every short text made of a few telling characters, read every whole number of inches, and read back every length that the page can write.
- **That a length gives the same pieces and answers however it's written.** The made-up jobs below mix the spellings. test/feet_and_inches.mjs prints a job both ways, compares the sheets, and measures its pieces, with odd inches too.
- **The limits on the scale, the weights, the names and the size on paper,** which the claims take from the code, and which box a problem names.
- **What the sample's six figures are, and which box makes each one hers.** The claims take both from the code. site/src/fictional.tests makes up sessions, and compares the marked boxes and both tags with a plain model.
- **The last step from micrometers to millimeters,** `in_mm`, which the pieces' claims share with the code.
- **Where the pads, the ticks and the badges are drawn, and that a piece fits inside its box.** A badge's line ends on its mark's radius, at every scale.
- **All that the page says, including every flag and warning.** site/src/answers.tests makes up jobs whose loads are within a kilogram or a pound of a row's limit, some with one of the sample's capacities. It compares the marks, both tags, the table, the key, the working and the warning of a rise with a plain model. It does the same for the comparison of up to six setups, with needed radii within a step of a row's.
- **All that shows on paper.** test/cut_and_glue.mjs prints 15 kits to PDF, from 1:15 to 1:1250. It cuts out the parts, glues them by their diamonds, and measures the colors, badges' lines, ticks, pads and tail swing from the pin. It also reads the key, the warnings, the rises, the fictional figures, and that **each piece names its setup and says that it's only a planning aid**. Whatever is cropped, covered or cut off doesn't count. No text on a piece may lie over another. test/flagged_sheets.mjs finds the flag on each sheet of the working that shows one of the sample's capacities.
- **That nothing of one setup is printed under another's name.** test/several_setups.mjs types a day with three setups, prints it, and makes and measures each setup's pieces from the sheets that bear its name. It reads each flap, each working and the comparison. The page tests compare each setup's sheets with those that it has alone, and check that a long comparison loses nothing.
- **Printing true to scale.** test/true_to_scale.mjs prints on each paper, and measures every tick of both check rulers, the scale bar and the marks to 0.05 mm. Nothing has been through a real printer, so use the check rulers.
- **That undoing only brings back an earlier job.** test/undo_sessions.mjs makes up sessions of real keys and clicks, which ask for the browser's own undo too. After each move it compares the whole saved job, and the boxes that show, with a plain model.
- **That a double click removes just one.** test/double_clicks.mjs compares a real one with a single click, on each button that removes something.
- Which keyboard a box asks for, spinning, dragging and the sliders, saving (test/killed_browser.mjs kills the browser), opening an older job, the notice of a job that can't be read, choosing a setup, two tabs at once, and fitting a phone.

### Feet and inches

- In a job in feet, the five measures, the chart's radii and the needed radii take `13' 9"`, `13'9"`, `13'-9"` and `13 ft 9 in`, with whole feet and 0 to 11 whole inches. The closing mark may be left off. They also take feet alone, as `13'` or `13.75 ft`, and whole inches alone, as `30"` or `30 in`. A bare number is feet.
- Capitals don't matter, nor do spaces around the marks and the dash, even no-break ones. Curly quotes and primes count as the straight marks, and marks and letters may be mixed, as in `13' 9 in`. Anything else is a mistake, such as `13' 9''`, `13 feet` or `1,200"`. The scale, the weights and a job in meters take none of these forms.
- **No length is rounded, and how she writes it changes nothing but its box.** `13' 1"` is a little more than 13.08, so a load that's marked at 13.08 is short of it, and a chart may list both.
- **The page writes a length in decimal feet if two decimals give it exactly, and otherwise in feet and inches.** So `13' 9"` is written `13.75 ft`, and `13' 8"` stays as it is, since 13.67 ft would be farther than her chart lists. A sum or a shortfall that mixes the two kinds may have decimals in its inches, as in `Short by 0' 0.04"`.
- A box keeps what she typed, and drops the "ft" beside it once she has typed a mark. On a phone these boxes bring up the full keyboard, since the number pad has no marks.

### Setups

- A job has one to six setups. Each has its own name, five measures, hook, chart and fictional flags, and they share the scale, the percentage and the loads. The chosen one is the one that she edits and spins, and the choice outlasts a reload.
- **Add a setup** copies the chosen one's measures, hook and radii, with their flags, and leaves the name and the capacities blank. It comes last, and is chosen. **Remove this setup** removes the chosen one, unless it's the only one, and chooses the next, or else the last.
- Undo shows the setup that it changed. If it changed only what they share, the choice stays. Choosing isn't a step.
- Starting over replaces every setup. A job that an earlier version saved opens as one setup. Those versions can't read a job that this one has saved, and say so.
- A mistake in a setup takes away only its own crane. Two names that differ only in case or in extra spaces are a mistake in both.

### Needed radii, and the comparison

- A load's needed radius is optional, and moves no mark. It's read as the chart's radii are, but it's never too big to print, since it isn't drawn. A mistake in it is shown at its box, and otherwise counts as blank.
- Each load gets its reach in each setup, and the first of these that applies: "Too heavy" or "No weight" if it has no mark, nothing more if it has no needed radius, "Too near" if that's inside the chart's first radius, "Makes it" if its mark is at or beyond it, and otherwise "Short by 2 m", measured from its mark.
- The last two say how much of the chart the lift uses. That's the gross weight over the smallest capacity out to the first row, at or beyond the needed radius, that doesn't rise, rounded up to a whole percent. With no such row, or a capacity of zero, there's no percentage.
- A setup is headed by its name, its fictional flags and its rises. Once any load has a needed radius, the heading says "Makes 2 of 4 lifts", where a load with no needed radius counts among the four, and never among the two.
- A setup with a mistake keeps its name and its fictional flags, says that it needs mending, and gives no answers and no rises.
- The setups stand side by side, or as cards on a narrow screen. Both give each load's number and color. A click on a setup's name chooses it.

### Printing

- With several setups, she picks **This setup** or **All setups**. The preview and the browser's own Print command follow that, until a reload.
- Each setup has sheets of its own, numbered from 1, and its working gives each needed radius with its answer, and the count of lifts. Printing all ends with the comparison, which repeats its headings if it needs more than one sheet.
- A setup with a mistake gets no pieces, and a notice by the Print button names it. If none has a crane, there's nothing to print.
- Every glue flap names its setup in full. A part that's too low for that gets some blank paper at its foot.
- A stripe of color names its load wherever the name fits, on one line with the reach if it's too thin for two.

### Undoing and removing

- **Undoing only ever brings back the job as it once was,** flags and all, so it never makes a figure hers.
- Ctrl+Z or ⌘Z does just what the Undo button does, wherever the cursor is. It does nothing while that button is disabled, or behind a question. Holding it down takes back only one step.
- There's no Redo, and the browser's own undo and redo change nothing.
- Undo doesn't show which box it changed, and forgets its steps at a reload or a change of units.
- A double click or tap on a row's ✕, a load's ✕ or **Remove this setup** removes just one, and so does any longer run that the browser counts as one. Separate clicks, taps and key presses remove one each.

### Other things you'll notice

- A chart is for 360°. A setup has only one, and the form asks for that column.
- Meters and feet each keep their own job. Nothing is converted, since a converted radius is one that the chart doesn't list.
- Weights are whole kilograms or pounds, and lengths run from 0.01 to 999.99, with at most two decimals. So "12,500" and "6,5" each have one meaning, and a weight of "12.5" is refused. Blank rigging isn't taken for zero.
- A mistake in the scale, the crane or the chart takes the crane away until it's mended, on paper too. That includes a half-filled row, a radius that's listed twice, or a setup name of only spaces. A mistake in a load costs only that load its mark.
- The screen and the arm's tag name every rise, and say that no mark ends there. Some real charts do rise, but the page can't tell those from a slip. **A slip that makes no rise still goes unnoticed,** such as an extra digit in the first row, or 6,555 for 5,555 after 7,777.
- **A chart is fictional while any of its capacities equals one of the sample's in those units,** whatever radius is beside it, and in a saved job too. The screen, both pieces, each sheet of the working and the comparison then say so. This has two limits. A real chart that happens to list such a figure is flagged, and a radius or a load that's left over from the sample isn't.
- Six figures come with the sample: the outrigger spread, the front and rear distances, the pad size, the tail swing and the hook. Each is fictional until she types in its box, or taps **It's mine too**. Until then its box is marked, and both pieces say FICTIONAL and name it. The working says so of the hook. This outlasts a reload, and Undo covers it. In a job that an earlier version saved, each of the six that equals the sample's starts as fictional.
- **Start my own crane** also clears the sample in the other units, if she hasn't changed it.
- If her saved job can't be read, the page shows the sample and says so, on screen only. What's stored is left alone until she changes something, which may be just the units or the paper.
- The truck, the boom's width and the tags are only artwork.
- At a small scale the crosshair shrinks, to stay inside the nearest mark and the tail swing. Two marks that are very close on paper leave only a sliver of color between them, so go by the key. A radius that doesn't reach the boom's edge has no tick.
- A long load name is squeezed to fit the key. Letters' widths are estimated, so a script that's much wider than Latin may run over.
- The limits are six setups, ten loads, scales from 1:10 to 1:1250, and on paper, 3 m of boom and 50 cm for each measure of the base. Past 1:1250, she's told to use a more detailed drawing.

## The code

| In site/src/ | |
|-|-|
| rules/ | The chart, the marks, the answers, the scale, the joins and the packing, with no vars or views |
| form/ | The form as it's typed, how each setup is read into a plan, and its views |
| art/ | The two pieces: their measurements, and then their drawings |
| stage/ | The crane on screen |
| compare/ | The comparison, on screen and on paper |
| print/ | The sheets |
| job.stet | The saved job, and Undo |
| undo_keys.stet | Ctrl+Z, in place of the browser's own undo |

It uses Stet's look, icons, tabs, dialog, shortcuts, data_table, zoomable and undo. These parts might fit, but were left out:

- **data_table's grid,** for typing in the chart. It keeps an edit on Enter or Tab, and is driven by a spreadsheet's keys. Plain boxes bring up a phone's number pad at a tap, and save and redraw at every key.
- **Toasts,** for undoing a removal. One Undo button covers typing too, and doesn't time out.
- **shortcuts' Listener,** for Ctrl+Z. It leaves that key to the browser while the cursor is in a box, so the page uses only `keys_of`.
- **Tabs,** for choosing a setup. They show one panel, but the choice changes the form, the crane and the print, and is made from the comparison too.
