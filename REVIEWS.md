# Reviews

## 2027-01-08, after feet and inches

I found no wrong mark, answer or measure, and no panic. There's one missing warning, and two blemishes.

### What I tried

All of it was on the built site in Chromium. Nothing went through a real printer or phone.

- About 60 good and bad ways of writing a length.
- Three random sessions of 700 moves, which typed, added, removed, chose, undid and reloaded. After each move I compared the comparison's answers and the saved job with a model of my own. Spellings were mixed, loads were within a pound of a limit, and radii within 0.01 ft of each other.
- A crane with odd inches, printed at seven scales from 1:24 to 1:1200 over the four papers, and glued and measured with the helpers in test/support.
- Six setups and ten loads, with names in markup, Hebrew and emoji. Six setups of 60 rows at 1:10 make 409 sheets, which take 0.2 s a key and 7 s to print.
- Replacing the job and undoing that, two tabs, a killed browser, full storage, a saved job cut short, and jobs saved by the two versions before this one.

### Bugs

1. **The working can print the fictional chart with no flag.**
   - Input: in a fresh sample in meters, name the setup `Unit 7`, type `300` as the hook, pick 1:50, and print on A4. Give no load a needed radius.
   - Right answer: the working says FICTIONAL CHART. SPEC.md wants the sample "clearly fictional", and README.md gives the working "a flag if the chart is fictional". That sentence could mean only the count of lifts, but this is the sheet that someone else checks the lifts by, and it stays behind when the pieces are cut out.
   - What it did: sheet 4 of 4 has only the working. It's headed "Unit 7", says "Out to 8 m" and "Chart allows 7,777 kg there", and lists the whole made-up chart. The word "fictional" is nowhere on it. The flag appears once a load has a needed radius. Both pieces are flagged either way.
2. **On a screen 320 px wide, she can't read the weights that she typed.** This is a blemish.
   - Input: the yard of TICKET.md, on the Loads step.
   - Right answer: each weight shows whole, so that she can check it.
   - What it did: the stair's 28,000 shows as `28,…` and its rigging of 400 as `4…`. The table of reaches breaks 16,000 over two lines, as `16,00` and `0 lb`. At 360 px a rigging of 12,500 is still cut, and at 390 px none was.
3. **A join's diamond can cover the start of the setup's name on the base.** This is a blemish.
   - Input: in a fresh sample in meters, name the setup `500 t crane, full outriggers`, type `6.9` as the tail swing, pick 1:50, and print on A4.
   - Right answer: the name shows whole, since each piece names its setup.
   - What it did: the join runs through the name, and the diamond blots out about half of the `5`. Tail swings a little smaller put the join through other lines of the tag.

### For the owner to decide

Each of these follows README.md, but could hurt her. Each starts from the yard.

- **Two slips in a row give a mark far past the chart.** Type 160,000 and 80,000 as the last two capacities. The 29,000 lb stair is marked at 45.25 ft, where the true chart allows 8,000, and "Makes it" at 97%. The warning names only 30.75 ft, and says "No mark ends there", though the 80,000 is more than even the first row lists. Should a mark end at a row that lists more than some earlier row does?
- **One slip that makes no rise gets no warning.** With 15,000 for the last row's 8,000, the chiller's mark moves from 30.75 to 45.25 ft.
- **The wrong mark makes a length twelve times shorter, with no warning.** This slip is new with feet and inches. A tail swing of `13"` for `13'` gives a crane that swings 1' 1". A first radius of `10"` for `10'` turns the steel's "Too near" into "Makes it". Should a radius or a tail swing of a few inches be questioned?
- **A mistyped needed radius leaves no trace away from its box.** With `20' 6''` for the stair, the comparison and the working lose its "Short by 0.5 ft", and read as if she had asked nothing.
- **Replacing a job can't be undone after a look at the other units.** Choose Sample, Replace, `m · kg` and `ft · lb`. Undo is disabled, and the yard is gone.
- **A double click on a row's ✕ removes two rows of the chart.** Undo brings them back, if she notices.
