# The Year in Yarn

Preview a temperature scarf in the yarn you already own, and then pull the loose end.

1. Paste a year of readings, or open a CSV. A line can be `2026-01-31, 3.5`, `Jan 31 38f` or just
   `3.5`. If it isn't clear which column has the temperatures, the page asks.
2. List your yarns from cold to warm, with their lengths. Say how much yarn a stitch takes, and how
   far any fringe hangs.
3. The page chooses bands that your yarn can cover, and knits them. Point at the scarf to see a
   day close up. If nothing fits, the page says why, and offers what would do.
4. Drag the loose end down the tape-measure road, or press it. The strand is measured, sorted by
   color, and wound back into its balls.
5. Download the pattern, row by row. The page says what to cut for the fringe.
6. To knit as the year comes in, choose bands on last year's weather and pin them. Then paste this
   year's, and enter how many rows you've knitted. Those keep their yarns.

What you enter stays in your browser. If that can't be read, the page shows the sample and says so,
and leaves the save alone until your next change. The page is written in Stet, whose pages are
experimental, and it has only been tried in Chromium.

    stet run --watch
    stet prove --thorough
    stet test --thorough --scripts

## Limits

Some pastes get the wrong number knitted, with no warning:

- A reading that can't be read is no rival, so `2025-01-01, 34deg, 0.1` knits the rain, as its only
  column of numbers. Refusing it would also refuse `2025-01-01, 5mm, 34`. A log of lines such as
  `Jan 1 high 34, 0.1` knits the rain too.
- High Wind, Humidity High and Record High pass for the day's temperature. Where only spaces divide
  a table, the low fills a blank high.
- In a paste of a few days, readings that happen to look like a count of the days or a year are
  passed over for another column, as the 34 is in `Jan 1, 34, 0.1` above `Jan 2, 34, 0`.
- A cell too many can look like a note. If every line under `Date City Rain High Wind` is like
  `Jan 1 New York 0.1 34 NW`, the rain is knitted. It can also fill a title that has no cells.
- Where only spaces divide a table, a note on its first day can split a title of two words. So
  `Date Max Temp Low Notes` above `Jan 1 34 20 light rain` knits the lows.
- A bare number before one line's reading, as in `Jan 2 8 35`, is knitted if there are no titles, or
  if the reading could start a note. Among lines such as `Jan 1, 34`, the 35 of `Jan 2 35, 2` is
  taken for the year.
- `34,20` alone on a line is 34.2°, and a heading's comma, as in `Berlin,Germany`, can divide `3,5`.
- `5 below` is 5°, and lines such as `27.08, 22 degrees` get their dates knitted.
- A column of units, such as F and C, isn't read, so it can mix the two scales.

Some get a row too many or too few, or rows out of order:

- A heading with a date in numbers, such as `Exported 2026-01-09`, is taken for a day with no
  reading. That adds estimated rows as far as that date, or gets a whole year refused as too long.
- With no dates, a heading such as `Elevation,12` is Day 1, and `Average,34.5` is a day below labels
  such as `Mon` or `Day 1`. Under `Wk,Mon,Tue,…`, each week's number is a day. `[34, 35, 31]` is
  one.
- With no dates, a first day such as `missing` or `34deg and snow` is skipped as a heading, and a
  heading such as `24h` is refused as a day. Any word that starts each line passes for a label, so a
  blank line between `fog, 34` and `rain, 35` gets no row.
- A first line such as `Jan 1 - 7, snow` is a heading, unless the next is Jan 2.
- A bare `9` isn't a date, and nor is `2026-01-04 (Sun)` in one cell, or columns titled
  `YEAR,MO,DY`. Such lines are knitted in the order given, with no row for a missing day. An
  untitled `28 Feb 24 34` has no Feb 29.
- A date with no year can't step back, and either all lines have dates or none does.

And elsewhere:

- A sample, a file or Clear replaces her readings, and its Undo is gone after ten seconds or a
  reload. Unpin all has no Undo.
- Undoing two removals of yarns, the older first, can reorder the yarns and lose a pin. Undo may
  bring back a seventeenth yarn.
- The page refuses its own download if a day was estimated, since `about −0.2°` isn't a reading.
- A remedy changes one thing, so the page can offer 8 m of one yarn where 1 m each of two would do.
- A pin's °C or °F is dropped, and nothing converts pins when the readings change scale. A band
  that starts above every temperature is pinned as it stands at 150.1°, which can't be typed.
- The bands only budget for the days that are listed, so pins don't hold yarn back for later ones.
  Likewise the last fringe is budgeted in the yarn of the last day so far, so it can stop a year in
  progress, though it will never be tied there.
- A fringe of 50 cm shows as 19.69 in, but 19.68 is the most that can be typed.
- Two untitled pastes under the same heading, such as `My weather`, share a first line and so a
  pick.
- A browser that's killed may lose a minute of changes. Of several dropped files, the last is kept.

## The rules

Each listed rule is **proved**, for any days, yarns, gauge and fringe, and the words under a list
say where its proofs stop.

All the proofs are about calculations. Reading what she types, passing it on, showing and saving the
answers, and what a button does are only tested. And unless a rule says otherwise, its proof doesn't
rule out a panic, which stops a step with an error.

### The scarf

The first four are claims on the type `Scarf`, in site/src/rules/scarf.stet, so they hold with any
pins and knitted rows.

- Every day that was read gets exactly one row, in the yarn whose band its temperature is in.
- A warmer day never gets a colder color, and days of the same temperature get the same color.
- No yarn's rows and fringes together take more than its length, or any of what's held back.
- Each pinned band starts at its pin, and each knitted row is in the yarn that she knitted it in.
- Days are refused only if no bands could keep all of those rules. With no pins and nothing knitted,
  that's only if no choice of rows could.
- Pinning all leaves a scarf with the same rows. Marking rows as knitted leaves a scarf.
- Planning always ends.

How even the bands are is only tested. So is that they stay put when she marks rows as knitted, or
adds a fringe that they can already afford.

### What's cut for the fringe

- Each end's fringe is in the yarn of the row that it hangs from, and has a strand for each stitch,
  cut twice as long as it hangs. At 0 there's nothing to cut.
- A yarn's rows, the strands that are cut from it and what's left over add up to its length.
- What each yarn uses includes its fringes, and the yarns' uses add up to the total.
- With no fringe, a yarn uses just what its rows take, and none is set aside for the ends.

When the fringe is drawn and taken from the balls is only tested. So is that with no fringe, the
bands and offers are what they were before there were fringes.

### Changing pins and knitted rows

- Pins are always in order. A new one is refused just when it would break that, and then none
  changes. Setting or removing one changes no other.
- Removing a yarn takes just the pin where it starts, or for the coldest, where it ends. Wherever
  the yarn is put back, that pin returns with it, unless it would be out of order there.
- The count of knitted rows can be lowered as far as 0, or raised as far as the scarf that's shown,
  and nothing else. Rows that stay knitted keep their yarns, and new ones take the yarns shown.

That Undo puts a yarn back in its old place isn't proved, and after two removals it may not (see
the limits). Refusing to change the stitches or remove a knitted yarn is only tested. That no pin or
knitted row is left without a yarn is checked at every change, and a save that breaks this can't be
read.

### When nothing fits

- If any shorter fringe would give a scarf, the longest that would in whole centimeters or inches is
  offered, which may be none at all. That scarf keeps all her pins and knitted rows.
- Each other offer gives a scarf that keeps its fringe, and the pins and knitted rows that remain.
- If any narrower scarf would do, the widest is offered, unless a row is knitted. Then none is.
- If more of any one yarn would do, a purchase is offered, and none would take fewer whole meters
  or yards.
- Each pin whose removal would do is offered. Removing all is offered just if that would do and no
  one pin would.
- If ripping back would do, the highest row that would is offered.
- Apart from the fringe, something is always found to be in the way. Yarn is named just if it's
  short with no pins and nothing knitted. Otherwise the pins are named if removing them would do,
  and likewise the knitted rows.

That nothing else is blamed is only tested, and so is putting the fringe first. There may be no
offer, since the page doesn't look for a remedy that changes two things, such as a little more of
two yarns.

### The readings

**It isn't proved that a paste is understood rightly.** The page first works out which lines are
days, and which date and reading each has. The rules here start from what it found. So a day can be
lost, or the wrong number knitted, with all of them still true. The limits above have pastes where
that happens.

- Each reading that was found is knitted on its own date. Where lines have no dates and a day each,
  they're knitted in order. A year has 1 to 366 days.
- Every date that was found has a row, or is among the days that are counted as left off. Together
  those run from the earliest date to the latest.
- Just the days with no reading are marked as estimates. Between two readings, each is within a
  tenth of a degree of the line that joins them. Before the first reading and after the last, up to
  14 days copy it, and a longer run is left off whole.
- Once their lines have been read, dated readings are refused just when there are none, they span
  over 366 days with the copied ends, a day has two that differ, or a gap between two is over 14
  days. This step never panics.
- The column that's read is one that she picked, one whose title names a temperature, the only
  likely one, or one that starts with an unreadable cell such as `34/20`. No title chooses it once
  most lines were found to have a cell too many. That her pick comes first, and that `34/20` is then
  refused, is only tested.
- Among the titled columns that were found, a pick with a title gives one with that title just when
  there is one, and keeps its place if that has the title. Keeping the pick when the readings are
  replaced is only tested, and so are untitled picks.
- A date with no year keeps its month and day, and falls in the twelve months from the first date.

The rest of reading a paste is only tested. That's splitting it into cells, telling headings from
days, matching titles to columns, finding the likely columns, and reading a cell as a date, a gap or
a temperature. It's also lists with many days to a line, and refusing two scales, a grid of months,
two dated days on a line, an odd line or a blank day. For dates with no year, it's finding the
first, settling the order of `1/9`, choosing a leap or a common year, and refusing a step back.

### The strand

- At any stitch, a yarn's length in the scarf is that of its stitches so far, and the yarns' lengths
  add up to all that's been knitted. At the last stitch, each is what that yarn's rows use.
- The stripes lie end to end over all the rows, each in its rows' yarn, and a yarn's stripes add up
  to what its rows use. Sorted, they lie in their own yarn's stretch, from cold to warm, with no
  overlap.
- A length such as `41.3 m` is rounded to the nearest tenth of a meter or a yard.

These stop at whole stitches and rows. Turning the show's position into a stitch, the lengths on the
road and in the balls, and places along the road are only tested.

### The page

All that's drawn, listed, saved or downloaded is **only tested**. The page tests read the scarf's
rows, its fringes and the road's strand back from the canvas's pixels. They read its words, and
where each is written, through the port `Words`: the balls' labels, the lengths by color, the hoop's
label, the road's numbers, the months and the lifeline's tag. Pixels show that a label, a tag and
the road's numbers leave ink in their places. No test shows that a word is legible, or that nothing
covers it, apart from the loose end's button and the road's first number, and loose yarn and the
hoop's label.

## Pins and knitted rows

- Any band but the coldest can be pinned where it starts, as it stands or at a typed temperature.
  That's read like a reading, and a blank unpins it. Pinning as it stands needs a scarf.
- A pin below a colder yarn's, or above a warmer one's, is refused. Equal pins leave a yarn unused.
- The page chooses the other edges, by dividing each stretch that the pins leave. A stretch runs
  from pin to pin, and the outer two end at the coldest and the warmest reading. One with no days
  gets even steps.
- Moving a yarn leaves the pins in their places. Removing one removes the pin where it starts, or
  for the coldest, where it ends. Undo of the latest removal restores that pin if it's still in
  order. A new yarn has none.
- Knitted rows are the scarf's first rows, whatever their dates, and count against their yarns.
  Raising the count needs a scarf that long, and fixes those rows in the yarns shown. Only lowering
  it frees any.
- While a row is knitted, the stitches in a row can't change, and its yarn can't be removed.
- The drawn scarf has a lifeline after the last knitted row. The pattern and its download then have
  a Knitted column, and the pattern turns to the next row whenever that changes.
- If no bands keep all of this, or there are fewer days than knitted rows, there's no scarf. Yarn is
  said to be in the way if it's short even with no pins and nothing knitted. Otherwise it's the pins
  or the knitted rows, whichever alone leaves no scarf, or both if each does or it takes both.
  Knitted rows that no amount of yarn would suit are named beside a shortage too, with any pins that
  they clash with.
- Each of these is offered if it would give a scarf on its own: the smallest purchase; the widest
  narrower scarf, unless a row is knitted; removing any one pin, or failing that, all of them; and
  ripping back to the highest row that would do.
- Pins and the count are saved, and can be changed while there's no scarf. Older saves have neither.

## Adding a fringe

- It hangs from 0 to 50 cm, and anything else is refused. It starts at 0, which is none, as it is in
  older saves. It can be changed at any time, even with rows knitted or with no scarf.
- Each end has a strand for every stitch in a row, cut twice as long as it hangs, in the yarn of the
  row that it hangs from. The last row is the last day that's listed.
- **The bands budget for it,** since no yarn may be used past its length. It doesn't come out of
  what's held back. So a fringe can move a band, or leave no scarf, but one that the bands can
  already afford moves none.
- If there's no scarf, and a shorter fringe or none would give one, the page first says that the
  fringe is in the way. Its first offer is the longest that would do, in whole centimeters or
  inches, and that changes only the fringe. The offers above follow, and each allows for the fringe
  as it is.
- The pattern says what to cut, outside its table and its download. Uses, Left over and their total
  count the fringe. The road, the hoop's wheel and the caption measure only the rows.
- It's drawn, and taken from the balls, only while the scarf is finished. A longer one is drawn
  longer, but not to scale. Its room is kept all through the show, so that the scarf doesn't jump.

## Where the brief was silent

The rules for reading a paste hold only within the limits above.

- A row takes its stitches times the yarn per stitch, whichever yarn it's in. Casting on, binding
  off and loose ends come out of the percentage that's held back, which starts at 5.
- Days of one temperature can't be split between yarns. So there can be enough yarn in all and still
  no bands that fit, and the page explains that.
- Readings are in °C or °F, from −150 to 150, and are rounded to a tenth before the rules apply. The
  unit can be left out, or written as in `3°C`, `3c`, `34º` or `34℉`. Readings that have both scales
  written beside them are refused.
- Under a heading with a title for each column, one of which names a temperature or the first of
  which is one such as Day, each line is one day. If its days are bare numbers, a line such as
  `Average` is refused. A phrase such as `Daily high temperatures` isn't taken for titles.
  Otherwise, bare numbers that are all on one line, or come a week or more to a line, are each a
  day. A label such as Jan or Week before a week or more of them is refused.
- A grid is refused if two or more columns of readings are titled with different months, as in
  `Jan`, `Jan-25` or `Jan High`.
- The page starts on the first column with `temp`, `tmax`, `tavg` or `high` in its title, or else
  the first whose title is just Max, Min, Low, Avg or Mean. You can pick another.
- With no such title, the page knits the only column that could be the temperature. If there are two
  or more, there's no scarf until you pick one, and each choice shows its first reading. It asks too
  if the column with that title is empty, or if the titles may be above the wrong columns.
- A pick follows its title to wherever that column stands, in a paste or a file, and outlasts Clear
  and the samples. Among equal titles, the picked place wins, or else the first. While no column of
  readings has just that title, the page chooses as if there were no pick. A pick among untitled
  columns keeps its place, while the first line that isn't blank is the same. Undo brings back the
  pick along with the readings.
- A line has a cell too many if a bare number follows the one under its last title, not counting a
  title such as Notes. So does a line that's wider than the titles, with a word under High or Low,
  or with more of its date under the next title, as in `(Thu)`, `'26` or `8 am`. If most lines do,
  no title is trusted, and a line with no cell to spare is refused. Otherwise it's a line with a
  number too many that's refused, or one whose words have pushed its reading out of its column.
- A note after the readings isn't a cell too many, if it starts with a word or an amount such as
  `2 inches`. Nor is `3 deer` among spaces, or any number under Notes, unless most lines have one.
  But a note can split a title, and with no dates, every line needs as many cells as the first.
- These aren't rivals to a column of readings: a date's parts, a count of the days, a year that only
  changes at New Year, and numbers that are all 500 or more, such as the air pressure. A first
  column that counts up is a count, but one that skips a day has to start at 1 or last a week. After
  the date, a count has to be the line's number, or the day of the month or of the year. A column
  that the first line doesn't reach counts only if half of the lines with readings do.
- No part of a date, as it's defined below, is knitted or offered as a column. That includes columns
  titled Year, Month, Week, DOY or Day, unless Day stands beside Night, Morning or Evening. A
  reading such as `34/20` or `34deg` in the knitted column is refused. But without titles, a day's
  bare number can be picked, and so can the 25 of `9 Jan 25 34`.
- In `Jan 1 34, 20` and `2025-01-01 34, 20`, the 34 is a column of its own. But two digits that
  only change at New Year, as in `9 Jan 25, 34`, are the year.
- In any log, a line is refused if a time or other words have pushed its reading out of the others'
  column, or if it lacks a word that they have before it. So is one with a number in its date's cell
  where most have none, unless it's divided as they are and has all its readings besides. Then
  that's its year.
- Where spaces divide a log, a comma after a reading starts a note. On the first line, that may get
  it refused, but it isn't skipped as a heading if it begins as the next line does.
- A comma between digits is a decimal mark if all of them could be. It divides two cells if what's
  before it counts the days, or stays the same as a year does, as in `9 Jan 25,34`. It takes a week
  of lines to show that, or else two digits after a comma.
- A date is three numbers, as in `1/9/2025` or `20250109`, with any bare weekday, or has an English
  month name: `Jan 9`, `Jan9`, `9th of January`, `9 Jan`, `9-Jan`, `9-Jan-25`, `January 9, 2025` or
  `9 January 2025`. Columns titled Month and Day, with any Year, are a date too. Dates with years
  are put in order, and the scarf runs from the earliest to the latest. If one line has a date, they
  all need one.
- `1/9` is a date with no year where it starts a line, before a reading. As with `1/9/2025`, the
  month comes first unless the other order makes more of the dates real, or puts them closer.
- Dates with no year run forward from the first line, may cross New Year, and end before that first
  date comes round again. A line that steps back is refused, and a jump of over half a year past New
  Year counts as a step back. **Feb 29 has a row only if it's listed.** If just some lines give a
  year, they all have to run forward, and that year says whether there's a Feb 29.
- Lines without dates are knitted in the order given, with no check for repeats or gaps. That
  includes labels such as `9` or `Wed 1/9`, and other languages' months. If some of those are also
  English, as in `30 Apr` and `1 Mai`, the days have to count up one by one.
- Part of a year is knitted as it is, and more than 366 days are refused. So is a paste with over
  1,000 columns, or whose lines times its columns come to over a million.
- A blank, `-`, `M`, `NA`, `N/A`, `NaN` or `null` is a gap. So are −99, −99.9, −999 and −9999, with
  any unit or trailing zeros. Among readings with no dates, a gap is refused.
- Where each line is one day, with no date or label, a blank line between two readings is refused.
  A label is a word or a large number that starts each line, a weekday, or a column that has the
  days. Other blank lines are passed over.
- With no dates, a line right above the first reading is a day, and is refused, if it's no wider and
  has a gap or something like `34deg` wherever that has a number. If those cells are just blank, it
  also has to start with a weekday, or stand right below the titles.
- A gap of up to 14 days is estimated from the days on either side, and marked. A longer gap, a day
  with two different readings, a line with two dated days, or a line that can't be read is refused.
  Lines above the first reading are taken for headings, and the page says how many. But numbers
  right above the first date are taken for a day that lacks one. A date on its own is a day, and so
  is any line with a date in numbers.
- If the earliest listed date is up to 14 days before the first reading, those days copy it, are
  marked as estimates and count toward the 366. So do the days after the last reading. A longer run
  is left off whole, and the page says how many days it spans, listed or not, and at which end.
- On a phone, yarn goes round the hoop's label, whether it's the loose end or is being knitted.
- A yarn can be up to 100 km long. A purchase whose last meter or yard would pass that stops there.
- You can add up to 16 yarns, and a row has 4 to 200 stitches. Undo always brings a removed yarn
  back, even past 16. The sample weather is made up.

## The code

In site/src, `rules/` chooses the bands, `readings/` reads a paste, `stage/` paints and plays the
canvas, and `panels/` has the forms and tables. project.stet holds what's been entered.

The page uses Stet's look, data_table, sortable, uploads, toasts and icons. It leaves out zoomable,
since the hoop paints stitches afresh where zooming would enlarge pixels, and tooltips, since a row
on a canvas isn't an element. It has no tabs, so that the yarn and its bands are seen together.
The pins are a list of fields and not a data_table, since they're a form with nothing to sort.
