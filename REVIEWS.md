# Reviews

## 2027-01-08, a second look, with real keys, mouse and touch

I found one way to get a wrong mark with no warning, one way to lose a fictional flag, and one blemish. The first two come from Ctrl+Z. There was no panic. The program hasn't changed since the review below, so its findings stand.

### What I tried

All of it was on the built site in Chromium, with key, mouse and touch events sent through the browser. Phones were emulated, and nothing went through a real printer.

- Typing a job with Tab and Enter, editing in the middle of a box, pasting, composing as a phone's keyboard does, double clicks, and Ctrl+Z after seven kinds of edit.
- Dragging the pieces out of the frame and while zoomed in, taking the crane away during a drag or a spin, and swiping and pinching at three phone sizes.
- Printing with the dialog open, from a zoomed preview, from a phone, in dark mode, with a large minimum font, and with the browser's own headers. The check ruler was true each time.
- Going back to a cached page and waking a frozen tab after another tab had changed the job, blocked storage, and no network. Neither old page overwrote the newer job.
- A job with no loads, and one with 24 rows and ten loads, whose sheets I read.

### Bugs

1. **Ctrl+Z can add digits to a figure that she didn't touch, even in another setup, and so mark a load far past the chart.**
   - Input: in a fresh sample in meters, give the roof trusses a weight of `1400` and a needed radius of `30`. They're marked at 20 m, and are "Short by 10 m". On the Chart step, empty Radius 9 with two Backspaces, click that row's ✕, and press Ctrl+Z.
   - Right answer: the row comes back, or nothing happens. The chart ends at 20 m, and SPEC.md says that reach "uses only radii her chart lists".
   - What it did: the last row's radius went from `20` to `201`. The trusses are marked at 201 m, and the comparison says "Makes it, 98% of chart". There's no problem or warning, and it outlasts a reload.
   - Across setups: in a fresh sample in meters, add a setup named `Half`, and empty its "Pin to rear pads" with Backspace. Choose the first setup, and press Ctrl+Z. The first setup's `3` becomes `33`, and its tag says "37.4 m long", while Half's box stays empty. README.md says that typing in a setup leaves every other just as it was.
   - Emptying a box and then removing a load, clicking Undo or changing the units sets up the same thing. After the units, Ctrl+Z turned the other job's scale from `240` into `240200`.
2. **Ctrl+Z takes the flag off a fictional figure that she never made her own.**
   - Input: in a fresh sample in meters, add a setup, and type `4.5` over its tail swing. Choose the first setup, and press Ctrl+Z.
   - Right answer: the first setup keeps all six flags. README.md says that each figure is fictional until she types in its box or taps "It's mine too".
   - What it did: no figure changed, but the first setup's made-up tail swing of 3.8 m is no longer flagged.
   - With one setup, type `5` over the tail swing and press Ctrl+Z. The sample's 3.8 comes back with no flag, where the Undo button brings back both. Pressing Ctrl+Z after that button takes the flag off again, on both pieces too.
3. **On a phone that's held sideways, the practice site stops the page from scrolling.** This is a blemish.
   - Input: on a touch screen of 844 × 340, scroll to the practice site, and swipe up on its empty ground, without zooming in.
   - Right answer: the page scrolls on to the reaches and the comparison, since that swipe has nothing to drag.
   - What it did: nothing moved. The site is taller than the screen, so only a strip of 26 px at each side still scrolls. Upright, the swipe does nothing either, but there's room around the site.

### For the owner to decide

- **A made-up capacity loses its flag as soon as its radius changes.** Type a real crane over the sample in meters, with 1,800 at 14 m as its ninth row. Change the last radius from 20 to `16`, and miss its capacity. A load of 1,690 kg gross is marked at 16 m, because "Chart allows 1,777 kg there", and the word "fictional" is nowhere on the screen or the sheets. README.md flags only whole rows. Should a capacity be flagged until she types in its box, as the six figures are?
- **The sample's loads are never flagged.** In that job, a load that she renames and reweighs keeps the sample's rigging of 90 kg.
- **The Print button doesn't say which paper it's for.** The paper shows only under "See the sheets", and a job in meters starts on A4. Fitted to Letter, it printed at 94%, and only measuring the print would tell her.
- **A double click on "Remove this setup" removes two setups,** with their charts and with no question. Like the chart's ✕ below, it leaves her only Undo, which a reload forgets.
- **The page doesn't open without a network,** though the job is on her device and she may be on a site with no signal. A page that's already open still works and prints.

## 2027-01-08, after feet and inches

I found no wrong mark, answer or measure, and no panic. There's one missing warning, and two blemishes.

### What I tried

All of it was on the built site in Chromium. Nothing went through a real printer or phone.

- About 60 good and bad ways of writing a length.
- Three random sessions of 700 moves, which typed, added, removed, chose, undid and reloaded. After each move I compared the comparison's answers and the saved job with a model of my own. Spellings were mixed, loads were within a pound of a limit, and radii within 0.01 ft of each other.
- A crane with odd inches, printed at seven scales from 1:24 to 1:1200 over the four papers, and glued and measured with the helpers in test/support.
- Six setups and ten loads, with names in markup, Hebrew and emoji. Six setups of 60 rows at 1:10 make 409 sheets, which take 0.2 s a key and 7 s to print.
- Replacing the job and undoing that, two tabs, a killed browser, full storage, a saved job cut short, and jobs saved by the two versions before this one.

### Bugs

1. **The working can print the fictional chart with no flag.**
   - Input: in a fresh sample in meters, name the setup `Unit 7`, type `300` as the hook, pick 1:50, and print on A4. Give no load a needed radius.
   - Right answer: the working says FICTIONAL CHART. SPEC.md wants the sample "clearly fictional", and README.md gives the working "a flag if the chart is fictional". That sentence could mean only the count of lifts, but this is the sheet that someone else checks the lifts by, and it stays behind when the pieces are cut out.
   - What it did: sheet 4 of 4 has only the working. It's headed "Unit 7", says "Out to 8 m" and "Chart allows 7,777 kg there", and lists the whole made-up chart. The word "fictional" is nowhere on it. The flag appears once a load has a needed radius. Both pieces are flagged either way.
2. **On a screen 320 px wide, she can't read the weights that she typed.** This is a blemish.
   - Input: the yard of TICKET.md, on the Loads step.
   - Right answer: each weight shows whole, so that she can check it.
   - What it did: the stair's 28,000 shows as `28,…` and its rigging of 400 as `4…`. The table of reaches breaks 16,000 over two lines, as `16,00` and `0 lb`. At 360 px a rigging of 12,500 is still cut, and at 390 px none was.
3. **A join's diamond can cover the start of the setup's name on the base.** This is a blemish.
   - Input: in a fresh sample in meters, name the setup `500 t crane, full outriggers`, type `6.9` as the tail swing, pick 1:50, and print on A4.
   - Right answer: the name shows whole, since each piece names its setup.
   - What it did: the join runs through the name, and the diamond blots out about half of the `5`. Tail swings a little smaller put the join through other lines of the tag.

### For the owner to decide

Each of these follows README.md, but could hurt her. Each starts from the yard.

- **Two slips in a row give a mark far past the chart.** Type 160,000 and 80,000 as the last two capacities. The 29,000 lb stair is marked at 45.25 ft, where the true chart allows 8,000, and "Makes it" at 97%. The warning names only 30.75 ft, and says "No mark ends there", though the 80,000 is more than even the first row lists. Should a mark end at a row that lists more than some earlier row does?
- **One slip that makes no rise gets no warning.** With 15,000 for the last row's 8,000, the chiller's mark moves from 30.75 to 45.25 ft.
- **The wrong mark makes a length twelve times shorter, with no warning.** This slip is new with feet and inches. A tail swing of `13"` for `13'` gives a crane that swings 1' 1". A first radius of `10"` for `10'` turns the steel's "Too near" into "Makes it". Should a radius or a tail swing of a few inches be questioned?
- **A mistyped needed radius leaves no trace away from its box.** With `20' 6''` for the stair, the comparison and the working lose its "Short by 0.5 ft", and read as if she had asked nothing.
- **Replacing a job can't be undone after a look at the other units.** Choose Sample, Replace, `m · kg` and `ft · lb`. Undo is disabled, and the yard is gone.
- **A double click on a row's ✕ removes two rows of the chart.** Undo brings them back, if she notices.
