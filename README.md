# Paper Crane for Site Plans

This page helps a crane operator decide where her mobile crane should stand. She types in the crane, its chart and the day's loads, and prints a paper crane to slide over the site drawing, at the drawing's scale. It has two pieces. The base shows the outrigger pads and the tail swing. The arm turns on a pin, and is marked in color with how far out each load may go.

**It's only a planning aid.** It knows nothing of ground, wind, height, boom clearance or power lines.

## Make a crane

With Stet and Node 22.15 or later, run `stet run --watch` in this folder, and open http://127.0.0.1:8080. The page starts with a fictional sample crane, the Origami OC-1000. This example replaces it with a smaller one, which is made up too.

1. Click **Start my own crane**. On the **Drawing** step, leave the units at **m · kg**, and click **1:200**.
2. On the **Crane** step, type these.

   | Box | Type |
   |-|-|
   | Setup name | Unit 7 |
   | Outrigger spread | 7 |
   | Pad size | 1 |
   | Pin to front pads | 4 |
   | Pin to rear pads | 3.5 |
   | Tail swing radius | 4.25 |
   | Hook block | 300 |

3. On the **Chart** step, type a radius of 5 and a capacity of 9,000. Use **Add a radius** for two more rows, 10 with 4,000, and 15 with 2,000. The crane appears. You can drag its arm to spin it and its base to move it, or use the sliders.
4. On the **Loads** step, name the load Beam, and give it a weight of 3,500 and rigging of 100. The page adds the hook, and shows "3,500 + 100 + 300 = 3,900 kg". That's within the chart at 10 m and too much at 15 m, so it says that the beam may go out to **10 m**.
5. Click **Print 1 sheet**, and print on A4, in landscape at 100%. Check that both yellow rulers measure 10 cm.
6. Cut out both pieces, and push a pin through their crosshairs. The beam's color ends **50 mm** from the pin, which is 10 m at 1:200.

To try half outriggers or another boom, click **Add a setup**. If you give each load its needed radius, the comparison shows which setup does the day's lifts.

The page has no server, and keeps the job in the browser. **It may need a network to open,** so open it or print before you go where there's no signal.

## What's proved, and what's only tested

Stet's compiler has proved these things, whatever is typed.

- The page works from every row of your chart, and from the figures in your boxes.
- No mark invites an overload of that chart, with the hook and the rigging counted.
- A mark is always at a radius that the chart lists, and a load that gets no mark gets a warning.
- The answer is "Makes it" just when the needed radius lies from the chart's first radius out to the load's mark.
- Each setup is worked out by itself, and only a shared name lets one affect another.
- Nothing is lost when a piece is split over several sheets.

**The proofs take your figures as you typed them,** so a miscopied one that can still be read, such as `10"` for `10'`, counts as true. They're also only about what the page works out. Reading and writing numbers, all that shows on screen or on paper, saving and Undo are only tested, and no proof says that the page never stops with an error. Nothing has been through a real printer, so always measure the check rulers.

Each rule below that's proved says so. [How it's tested](#how-its-tested) lists what those proofs lean on.

## The rules

A *setup* is one way to rig the crane, and a *plan* is what the page has read from the form for one setup. A *mark* is how far out a load may go, and the arm shows it by a *band* of color and a numbered *badge*. The *working* is the printed arithmetic. A row of the chart *rises* if it lists more capacity than the row just before it.

### The form

- **Proved:** A plan holds every chart row that was typed, and no other. Its scale, measures, hook and percentage, and each load's name, weight, rigging and needed radius, are the ones in their own boxes.
- **Proved:** For a setup alone, a complete form is never refused, whatever is wrong with its loads. A mistake in the scale, the crane or the chart gives no crane, and at least one problem. A mistake is a figure or name that's missing, unreadable or past a limit, or a radius that's listed twice. So a half-filled row is one, and so is a setup name of only spaces.
- The crane stays away until the mistake is mended, on paper too. A mistake in a load costs only that load its mark. Blank rigging isn't taken for zero.
- A job may have one to six setups and up to ten loads. Scales run from 1:10 to 1:1250, and past that she's told to use a more detailed drawing. On paper, the boom may be 3 m long, and each measure of the base 50 cm.
- A chart is for 360°. A setup has only one, and the form asks for that column.
- Meters and feet each keep their own job. Nothing is converted, since a converted radius is one that the chart doesn't list.

### Numbers, and feet and inches

- **Proved:** A bare number is that many meters or feet, and a job in meters takes nothing else. However a length is written, it's from 0.01 to 999.99.
- A length has at most two decimals, and weights are whole kilograms or pounds. So "12,500" and "6,5" each have one meaning, and a weight of "12.5" is refused.
- In a job in feet, the five measures, the chart's radii and the needed radii also take `13' 9"`, `13'9"`, `13'-9"` and `13 ft 9 in`, with whole feet and 0 to 11 whole inches. The closing mark may be left off. They take feet alone, as `13'` or `13.75 ft`, and whole inches alone, as `30"` or `30 in`. The scale and the weights take none of these.
- Capitals don't matter, nor do spaces around the marks and the dash, even no-break ones. Curly quotes and primes count as the straight marks, and marks and letters may be mixed, as in `13' 9 in`. Anything else is a mistake, such as `13' 9''`, `13 feet` or `1,200"`.
- No length is rounded, and how she writes it changes nothing but its box. `13' 1"` is a little more than 13.08, so a load that's marked at 13.08 is short of it, and a chart may list both.
- The page writes a length in decimal feet if two decimals give it exactly, and otherwise in feet and inches. So `13' 9"` is written `13.75 ft`, and `13' 8"` stays as it is. A sum or a shortfall that mixes the two kinds may have decimals in its inches, as in `Short by 0' 0.04"`.
- A box keeps what she typed, and drops the "ft" beside it once she has typed a mark. On a phone these boxes bring up the full keyboard, since the number pad has no marks.

### Marks

- **Proved:** At every listed radius out to a load's mark, the load, its rigging and the hook together are within the chart, or within the percentage of it that was chosen.
- **Proved:** A mark is at a radius that the chart lists, and never between two. Its distance on paper is rounded inward, by less than a micrometer.
- **Proved:** Every row that rises is found, and no mark ends at one. The reach steps inward to the nearest row that doesn't rise. No load is held back for any other reason, so if the chart covers it all the way out to a row that doesn't rise, it's marked at least that far.
- The screen and the arm's tag name every rise, and say that no mark ends there. Some real charts do rise, but the page can't tell those from a slip.
- **Proved:** A load has one mark, or else a warning. The warning is that a weight is missing, if one is, and otherwise that it's too heavy for the chart's first row, whatever later rows list.

### Needed radii, and the comparison

- A load's needed radius is optional, and moves no mark. It's read as the chart's radii are, but it's never too big to print. A mistake in it is shown at its box, and otherwise counts as blank.
- **Proved:** Each load gets the first of these answers that applies: "Too heavy" or "No weight" if it has no mark, none if it has no needed radius, "Too near" if that's inside the chart's first radius, "Makes it" if its mark is at or beyond it, and otherwise "Short by 2 m", measured from its mark. Apart from "Makes it", their wording is only tested.
- **Proved:** The last two say how much of the chart the lift uses. That's the gross weight over the smallest capacity out to the first row, at or beyond the needed radius, that doesn't rise, rounded up to a whole percent. With no such row, or a capacity of zero, there's no percentage. A load that makes it is within her limit at every listed radius on the way, and its percentage is never over that limit.
- **Proved:** Each column of the comparison has the reaches and answers of its own setup's plan, and none if that has a mistake. The count of lifts is the number that make it. Which load is named beside each answer is only tested.
- A setup is headed by its name and its rises. Once any load has a needed radius, the heading says "Makes 2 of 4 lifts", where a load with no needed radius counts among the four, and never among the two. A setup with a mistake keeps its name, says that it needs mending, and gives no rises.
- The setups stand side by side, or as cards on a narrow screen. Both give each load's number and color. A click on a setup's name chooses it.

### Setups

- Each setup has its own name, five measures, hook and chart, and they share the scale, the percentage and the loads. The chosen one is the one that she edits and spins, and the choice outlasts a reload.
- **Proved:** Typing in a setup, confirming a figure, and adding or removing a row or a setup leave every other setup just as it was.
- **Proved:** **Add a setup** copies the chosen one's measures, hook and radii, and leaves the name and the capacities blank. The new one comes last, and is chosen.
- **Remove this setup** removes the chosen one, unless it's the only one, and chooses the next, or else the last.
- **Proved:** Each setup is read as it would be alone in the job, so its mistakes take away only its own crane. The exception is two names that clash, and then each has no crane, and a problem at its name.
- Two names clash if they differ only in case or in extra spaces.

### The fictional flags

- **Proved:** A setup's chart is fictional just when one of its capacities equals one of the sample's in those units, whatever radius is beside it. That holds of its plan and of its heading in the comparison, and of the heading even while the setup has a mistake. So a real chart that happens to list such a figure is flagged, and a radius or a load that's left over from the sample isn't.
- The screen, both pieces, each sheet of the working and the comparison say so of a fictional chart, in a saved job too.
- **Proved:** Six figures come with the sample: the outrigger spread, the front and rear distances, the pad size, the tail swing and the hook. Each is fictional in the plan until she makes it her own, and no other figure is. Typing in a box, or confirming it with **It's mine too**, makes just that figure hers, in just that setup. A new setup starts with the flags of the figures that it copies.
- A fictional figure's box is marked. Both pieces say FICTIONAL and name it, and so does its setup's heading in the comparison, even while that has a mistake. The working says so of the hook.
- The flags outlast a reload, and Undo brings them back. In a job that an earlier version saved, each of the six figures that equals the sample's starts as fictional.

### The pieces

- Each piece names its setup, and says that it's only a planning aid. The truck, the boom's width and the tags are only artwork.
- **Proved:** The outriggers' measures, the pad's size and the tail swing are the plan's, rounded outward.
- **Proved:** Each mark has its load's badge, and there are no other badges. Each mark beyond the chart's first radius has a band that ends at it and carries its load, and no band carries any other load. The bands start at the first radius and run outward, end to end, so a load that can't leave that radius has none.
- **Proved:** The reach in words is the mark's radius, as in "only at 3 m" if that's the first, and a load with no mark has none.
- **Proved:** The arm's ticks are the chart's radii, and none has another's label.
- A badge's line ends on its mark's radius, at every scale. A stripe of color names its load wherever the name fits, on one line with the reach if it's too thin for two. A long load name is squeezed to fit the key. No text on a piece may lie over another.
- At a small scale the crosshair shrinks, to stay inside the nearest mark and the tail swing. A radius that doesn't reach the boom's edge has no tick drawn.

### Printing

- The sheets print true to scale, in landscape at 100%, on A4, A3, Letter or 11 × 17. A piece that's too big comes in parts, to glue together before it's cut out.
- **Proved:** When a piece or the working is split, all of the box around it is on some part, and every part fits a sheet, clear of the margins, the heading and the rulers.
- **Proved:** Splitting repeats nothing, numbers the parts in order, and gives every join a flap that its neighbor fits. Placing the parts puts each in one place, clear of the others. These two steps are each proved alone, and that the finished sheets keep to them is only tested.
- Every glue flap names its setup in full. A part that's too low for that gets some blank paper at its foot.
- With several setups, she picks **This setup** or **All setups**. The preview and the browser's own Print command follow that, until a reload.
- **Proved:** A setup that's printed with others gets the same parts and sheets as it would alone, and the setups keep their order.
- Each setup's sheets are numbered from 1, and nothing of it is printed under another's name. Its working gives each needed radius with its answer, and the count of lifts. Printing all ends with the comparison, which repeats its headings if it needs more than one sheet.
- A setup with a mistake gets no pieces, and a notice by the Print button names it. If none has a crane, there's nothing to print.

### Undoing, removing and starting over

- Undoing only ever brings back the job as it once was, so it never makes a figure hers.
- Undo shows the setup that it changed, but not which box. If it changed only what the setups share, the choice stays. Choosing isn't a step. Undo forgets its steps at a reload or a change of units.
- Ctrl+Z or ⌘Z does just what the Undo button does, wherever the cursor is. It does nothing while that button is disabled, or behind a question. Holding it down takes back only one step. There's no Redo, and the browser's own undo and redo change nothing.
- A double click or tap on a row's ✕, a load's ✕ or **Remove this setup** removes just one, and so does any longer run that the browser counts as one. Separate clicks, taps and key presses remove one each.
- Starting over replaces every setup. **Start my own crane** also clears the sample in the other units, if she hasn't changed it.

### Saved jobs

- A job that an earlier version saved opens as one setup. Those versions can't read a job that this one has saved, and say so.
- If her saved job can't be read, the page shows the sample and says so, on screen only. What's stored is left alone until she changes something, which may be just the units or the paper.

## Known limits

- **A slip that makes no rise goes unnoticed,** such as an extra digit in the first row, or 6,555 for 5,555 after 7,777. A load may also pass a rising row and end at the next, even if that one is miscopied too.
- On a screen 320 px wide, the weight and rigging boxes cut off their figures. At 360 px, a rigging of 12,500 is cut.
- A join's diamond can cover the start of the setup's name on a large base.
- On a phone held sideways, a swipe on the practice site doesn't scroll the page.
- The Print button doesn't name its paper, which shows under "See the sheets".
- Two marks that are very close on paper leave only a sliver of color between them, so go by the key.
- Letters' widths are estimated, so a script that's much wider than Latin may run over.
- Stet's pages are experimental, and this one has only been tried in Chromium.

## How it's tested

The proved rules lean on these things, which are only tested.

- What she types lands in its own box, and the crane on screen is the chosen setup's.
- A number is read and written without rounding. form/numbers.tests compares the readers with plain models on every short text of a few telling characters, and reads every whole number of inches. With rules/units.tests, it reads back every length that the page can write.
- The claims take some things from the code: the limits on the scale, the weights, the names and the size on paper, what the sample's six figures are and which box makes each hers, and `in_mm`, the last step from micrometers to millimeters. They don't say which box a problem names.
- The pads, the ticks and the badges are drawn in their places, and a piece fits inside its box.

The page tests are in site/src/, filed by subject. answers.tests makes up jobs of up to six setups, in mixed spellings and within a step of the chart's limits, and compares all that the page says with a plain model. fictional_figures.tests and undo.tests do so for made-up sessions.

The scripts in test/ use the built site in Chromium, with the browser's own keys and clicks, and each says at its top what it checks. Some undo, double-click or kill the browser. The others print to PDF, and measure the rulers and the marks to 0.05 mm, or cut out the parts, glue them, and read and measure the pieces. Whatever is cropped, covered or cut off doesn't count. test/first_crane.mjs does that for the example above.

## The code

    stet prove --thorough             # proves the claims
    stet test --thorough --scripts    # needs Chromium
    stet release                      # writes the site to site/dist

| In site/src/ | |
|-|-|
| rules/ | The units, the chart, the marks, the answers, the scale, the joins and the packing, with no vars or views |
| form/ | The form as it's typed (draft.stet), what a good one is (good_form.stet), how it's read (setups.stet, reading.stet, load_reading.stet, numbers.stet), its advice (advice.stet), the sample and its flags (sample.stet), and its views |
| art/ | The two pieces: their measurements, and then their drawings |
| stage/ | The crane on screen |
| compare/ | The comparison, on screen and on paper |
| print/ | The sheets |
| job.stet | The saved job, and Undo |
| undo_keys.stet | Ctrl+Z, in place of the browser's own undo |
| support/ | The page tests' helpers, jobs and plain model. The scripts have theirs in test/support/ |

It uses Stet's look, icons, tabs, dialog, shortcuts, data_table, zoomable and undo. These parts might fit, but were left out:

- **data_table's grid,** for typing in the chart. It keeps an edit on Enter or Tab, and is driven by a spreadsheet's keys. Plain boxes bring up a phone's number pad at a tap, and save and redraw at every key.
- **Toasts,** for undoing a removal. One Undo button covers typing too, and doesn't time out.
- **shortcuts' Listener,** for Ctrl+Z. It leaves that key to the browser while the cursor is in a box, so the page uses only `keys_of`.
- **Tabs,** for choosing a setup. They show one panel, but the choice changes the form, the crane and the print, and is made from the comparison too.
