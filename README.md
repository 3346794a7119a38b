# The Year in Yarn

This page previews a temperature scarf, which has one row for each day of the year, in a color that
shows how warm the day was. You give it the readings and your leftover yarns. It chooses a band of
temperatures for each yarn so that none runs out, knits the scarf on the screen, and writes the
pattern.

## Starting the page

You need Stet, and Node 22.15 or later. Run this in the project's folder, and open the address that
it prints.

    stet run --watch

The page opens on a made-up year and seven sample yarns. What you enter stays in your browser. Pages
in Stet are experimental, and this one has only been tried in Chromium.

## Planning a scarf

To try it on a first visit, leave the sample yarns as they are. Press **Clear** under "Your year",
and paste these lines into the box.

    Date,High
    2026-01-01,0
    2026-01-02,5
    2026-01-04,25
    2026-01-05,30

The page says "Your yarn covers 5 days, using 4.8 m of 485.0 m." and gives this pattern. Jan 3 had
no reading, so it's estimated from the days on either side.

| Row | Day   | Reading   | Yarn      |
|-----|-------|-----------|-----------|
| 1   | Jan 1 | 0°        | Midnight  |
| 2   | Jan 2 | 5°        | Denim     |
| 3   | Jan 3 | about 15° | Oatmeal   |
| 4   | Jan 4 | 25°       | Rust      |
| 5   | Jan 5 | 30°       | Cranberry |

Your own scarf takes five steps.

1. Paste your readings, or open a CSV. A line can be `2026-01-31, 3.5`, `Jan 31 38f` or just `3.5`.
   If it isn't clear which column has the temperatures, the page asks you to pick one.
2. List your yarns from cold to warm, with their lengths. Then say how many stitches a row has, how
   much yarn a stitch takes, and how far any fringe hangs.
3. Look at the bands and the scarf, and point at the scarf to see a day close up. If your yarn can't
   cover the year, the page says why, and offers changes that would do.
4. Check a few rows of the pattern against your readings, and download it. The page also says what
   to cut for the fringe.
5. Drag the loose end down the tape-measure road, or press it. The scarf unravels into one strand,
   which is measured, sorted by color and wound back into its balls.

You can also knit as the year comes in. Choose bands on last year's weather, and press **Pin all**
to hold them where they are. Then paste this year's readings, and enter how many rows you've
knitted. Those rows keep their yarns.

## What's proved, and what's only tested

These are proved, for any days, yarns, gauge and fringe.

- Every day that was read gets exactly one row, and a warmer day never gets a colder color.
- No yarn is used past its length, counting the fringe.
- A scarf keeps your pins and knitted rows, and you're refused one only if no bands would do.
- Each change that you're offered gives a scarf, and the lengths of yarn add up.

**It isn't proved that a paste is understood rightly.** Some odd pastes lose a day, or get the wrong
number knitted, with no warning. [Their limits](#limits-of-reading-a-paste) are listed below.

The proofs are all about calculations. Reading what you type, passing it on, what a button does, and
all that's drawn, listed, saved or downloaded are only tested. Unless a rule says otherwise, its
proof doesn't rule out a panic, which stops a step with an error.

## The rules and limits

In each subject, the rules that are proved are listed apart from those that are only tested.

### The scarf and its yarn

These are proved. The first three are claims on the type `Scarf`, in site/src/rules/scarf.stet, so
they hold with any pins and knitted rows.

- Every day that was read gets exactly one row, in the yarn whose band its temperature is in.
- A warmer day never gets a colder color, and days of the same temperature get the same color.
- No yarn's rows and fringes together take more than its length, or any of what's held back. A row
  takes its stitches times the yarn per stitch, whichever yarn it's in.
- Days are refused only if no bands could keep those rules, your pins and your knitted rows. With no
  pins and nothing knitted, that's only if no choice of rows could.
- Planning always ends.

These are only tested, and so is how even the bands are.

- Since days of one temperature can't be split between yarns, there can be enough yarn in all and
  still no bands that fit. The page explains that.
- Casting on, binding off and loose ends come out of the percentage that's held back, which starts
  at 5.
- You can add up to 16 yarns, each up to 100 km long, and a row has 4 to 200 stitches.
- Undo always brings a removed yarn back, even past 16, and after one removal it's in its old place.

These are the limits.

- The bands only budget for the days that are listed, so no yarn is kept for later ones, even with
  pins.
- Undoing two removals of yarns, the older first, can reorder the yarns and lose a pin.

### Pins

A pin fixes the temperature at which a yarn's band starts. These are proved.

- Each pinned band starts at its pin. Pinning all leaves a scarf with the same rows.
- Pins are always in order. A new one is refused just when it's below a colder yarn's or above a
  warmer one's, and then none changes. Setting or removing one changes no other.
- Removing a yarn takes just the pin where it starts, or for the coldest, where it ends. Wherever
  the yarn is put back, that pin returns with it, unless it would be out of order there.

These are only tested.

- Any band but the coldest can be pinned, as it stands or at a typed temperature. That's read like a
  reading, and a blank unpins it. Equal pins leave a yarn unused.
- Pinning a band as it stands needs a scarf, but pins can be typed and removed while there's none.
- The page chooses the other edges, by dividing each stretch that the pins leave. A stretch runs
  from pin to pin, and the outer two end at the coldest and the warmest reading. One with no days
  gets even steps.
- Moving a yarn leaves the pins in their places, and a new yarn has none.

These are the limits.

- Unpin all has no Undo, though you may no longer have the weather on which you chose the pins.
- A pin's °C or °F is dropped, so `50°F` is 50° even among readings in Celsius. Nothing converts
  pins when the readings change scale.
- A band that starts above every temperature is pinned as it stands at 150.1°, which can't be typed.

### Knitted rows

Knitted rows are the scarf's first rows, whatever their dates, and count against their yarns. These
are proved.

- Each knitted row is in the yarn that you knitted it in. So there's no scarf if there are fewer
  days than knitted rows.
- The count can be lowered as far as 0, even with no scarf, or raised as far as the scarf that's
  shown, and nothing else. Rows that stay knitted keep their yarns, and new ones take the yarns
  shown.
- Marking rows as knitted leaves a scarf.

These are only tested.

- Marking rows as knitted moves no band, and only lowering the count frees a row.
- While a row is knitted, the stitches in a row can't change, and its yarn can't be removed.
- The drawn scarf has a lifeline after the last knitted row. The pattern and its download then have
  a Knitted column, and the pattern turns to the next row whenever that changes.

### The fringe

These are proved.

- Each end has a strand for every stitch in a row, cut twice as long as it hangs, in the yarn of the
  row that it hangs from. The last row is the last day that's listed.
- The bands budget for the fringe, which doesn't come out of what's held back. So a fringe can move
  a band, or leave no scarf.
- A yarn's rows, the strands that are cut from it and what's left over add up to its length. What
  each yarn uses includes its fringes, and the yarns' uses add up to the total.
- With no fringe there's nothing to cut, none is set aside, and a yarn uses just what its rows take.

These are only tested.

- A fringe hangs from 0 to 50 cm, and anything else is refused. It starts at 0, which is none. It
  can be changed at any time, even with rows knitted or with no scarf.
- A fringe that the bands can already afford moves none of them.
- The pattern says what to cut, outside its table and its download. Uses, Left over and their total
  count the fringe. The road, the hoop's wheel and the caption measure only the rows.
- It's drawn, and taken from the balls, only while the scarf is finished. A longer one is drawn
  longer, but not to scale. Its room is kept all through the show, so that the scarf doesn't jump.

These are the limits.

- The last fringe is budgeted in the yarn of the last day so far, though it will never be tied
  there. So it can leave a year in progress with no scarf, and then no more rows can be marked.
- A fringe of 50 cm shows as 19.69 in, but 19.68 is the most that can be typed.

### When there's no scarf: the blame and the offers

It's proved that something is always found to be in the way, with the fringe as it is. Yarn is named
just if it's short even with no pins and nothing knitted. Otherwise the pins are named if removing
them would do, and likewise the knitted rows.

The rest of the blame is only tested.

- If a shorter fringe or none would give a scarf, the page first says that the fringe is in the way.
  Failing that it blames the yarn, if that's short, and only then your pins or knitted rows.
- Of the pins and the knitted rows, it names whichever alone leaves no scarf, or both if each does
  or it takes both. Knitted rows that no amount of yarn would suit are named beside a shortage too,
  with any pins that they clash with.

There are five offers. It's proved that each is made as it says here, and gives a scarf on its own
that keeps the rest of your fringe, pins and knitted rows. That they come in this order is only
tested.

1. If any shorter fringe would do, the longest that would in whole centimeters or inches is offered,
   which may be none at all.
2. If more of any one yarn would do, a purchase is offered, and none would take fewer whole meters
   or yards. That it stops at 100 km, if its last meter or yard would pass that, is only tested.
3. If any narrower scarf would do, the widest is offered, unless a row is knitted. Then none is.
4. Each pin whose removal would do is offered. Removing all is offered just if that would do and no
   one pin would.
5. If ripping back would do, the highest row that would is offered.

The limit is that an offer changes just one thing. So the page can offer 8 m of one yarn where 1 m
each of two would do, and there may be no offer at all.

### Pastes

The page first works out which lines are days, and which date and reading each has. The proofs start
from what it found, so a day can be lost, or the wrong number knitted, with all of them still true.
A rule here is only tested unless it says that it's proved, and all of them hold only within the
limits at the end. A paste with several faults gets just one message.

#### Readings

- Readings are in °C or °F, from −150 to 150, and are rounded to a tenth before the rules apply. The
  unit can be left out, or written as in `3°C`, `3c`, `34º` or `34℉`. Readings that have both scales
  written beside them are refused, and so is one such as `34/20` or `34deg` in the knitted column.
- A comma between digits is a decimal mark if all of them could be. It divides two cells if what's
  before it counts the days, or stays the same as a year does, as in `9 Jan 25,34`. It takes a week
  of lines to show that, or else two digits after a comma.
- A blank, `-`, `M`, `NA`, `N/A`, `NaN` or `null` is a gap. So are −99, −99.9, −999 and −9999, with
  any unit or trailing zeros.
- It's proved that a year has 1 to 366 days. Part of a year is knitted as it is.
- A paste is refused if it has over 1,000 columns, or if its lines times its columns come to over a
  million. So is a file of over a million bytes, or one that isn't UTF-8 text.

#### Headings and days

- Lines above the first reading are taken for headings, and the page says how many. But numbers
  right above the first date are taken for a day that lacks one. A date on its own is a day, and so
  is any line with a date in numbers.
- Under a heading with a title for each column, one of which names a temperature or the first of
  which is one such as Day, each line is one day. If its days are bare numbers, a line such as
  `Average` is refused. A phrase such as `Daily high temperatures` isn't taken for titles.
- Otherwise, bare numbers that are all on one line, or come a week or more to a line, are each a
  day. A label such as Jan or Week before a week or more of them is refused.
- A grid is refused if two or more columns of readings are titled with different months, as in
  `Jan`, `Jan-25` or `Jan High`. A line with two dated days is refused, and so is one that can't be
  read.

#### Dates

- A date is three numbers, as in `1/9/2025` or `20250109`, with any bare weekday, or has an English
  month name: `Jan 9`, `Jan9`, `9th of January`, `9 Jan`, `9-Jan`, `9-Jan-25`, `January 9, 2025` or
  `9 January 2025`. Columns titled Month and Day, with any Year, are a date too. If one line has a
  date, they all need one.
- `1/9` is a date with no year where it starts a line, before a reading. As with `1/9/2025`, the
  month comes first unless the other order makes more of the dates real, or puts them closer.
- Dates with years are put in order. Dates with no year run forward from the first line, and may
  cross New Year. It's proved that each keeps its month and day, and falls in the twelve months from
  the first date. Finding that first date is only tested.
- With no year, a line that steps back is refused, and a jump of over half a year past New Year
  counts as a step back. **Feb 29 has a row only if it's listed.** If just some lines give a year,
  they all have to run forward, and that year says whether there's a Feb 29.

#### Dated days, and their gaps

These four are proved.

- Each reading that was found is knitted on its own date. Every date that was found has a row, or is
  among the days that are counted as left off. Together those run from the earliest date to the
  latest.
- Just the days with no reading are marked as estimates. Between two readings, each is within a
  tenth of a degree of the line that joins them.
- Before the first reading and after the last, up to 14 days copy it, and a longer run is left off
  whole.
- Once their lines have been read, dated readings are refused just when there are none, they span
  over 366 days with the copied ends, a day has two that differ, or a gap between two is over 14
  days. This step never panics.

The page says how many days a run that's left off spans, listed or not, and at which end.

#### Days with no dates

- Lines without dates are knitted in the order given, with no check for repeats or missing days.
  That's proved where each line is one day. It includes labels such as `9` or `Wed 1/9`, and other
  languages' months. If some of those are also English, as in `30 Apr` and `1 Mai`, the days have to
  count up one by one.
- A gap is refused. Where each line is one day, every line needs as many cells as the first.
- Where each line is one day, with no label, a blank line between two readings is refused. A label
  is a word or a large number that starts each line, a weekday, or a column that has the days. Other
  blank lines are passed over.
- A line right above the first reading is a day, and is refused, if it's no wider and has a gap or
  something like `34deg` wherever that has a number. If those cells are just blank, it also has to
  start with a weekday, or stand right below the titles.

#### Which column is knitted

It's proved that the column that's read is one that you picked, one whose title names a temperature,
the only likely one, or one that starts with an unreadable cell such as `34/20`. No title chooses it
once most lines were found to have a cell too many. Which of those wins is only tested.

- Your pick comes first. Without one, the page starts on the first column with `temp`, `tmax`,
  `tavg` or `high` in its title, or else the first whose title is just Max, Min, Low, Avg or Mean.
- With no such title, the page knits the only column that could be the temperature. If there are two
  or more, there's no scarf until you pick one, and each choice shows its first reading. It asks too
  if the column with that title is empty, or if the titles may be above the wrong columns.
- These aren't rivals to a column of readings: a date's parts, a count of the days, a year that only
  changes at New Year, and numbers that are all 500 or more, such as the air pressure. A first
  column that counts up is a count, but one that skips a day has to start at 1 or last a week. After
  the date, a count has to be the line's number, or the day of the month or of the year. A column
  that the first line doesn't reach counts only if half of the lines with readings do.
- No part of a date is knitted or offered as a column. That includes columns titled Year, Month,
  Week, DOY or Day, unless Day stands beside Night, Morning or Evening. But without titles, a day's
  bare number can be picked, and so can the 25 of `9 Jan 25 34`.
- In `Jan 1 34, 20` and `2025-01-01 34, 20`, the 34 is a column of its own. But two digits that only
  change at New Year, as in `9 Jan 25, 34`, are the year.

#### Your pick

- A pick follows its title to wherever that column stands. It's proved that among the titled columns
  that were found, it gives one with that title just when there is one, and keeps its place if that
  has the title. Otherwise the first of equal titles wins.
- While no column of readings has just that title, the page chooses as if there were no pick.
- A pick among untitled columns keeps its place, while the first line that isn't blank is the same.
  So two untitled pastes under the same heading, such as `My weather`, share a pick.
- A pick outlasts a new paste, a file, Clear and the samples. Undo brings back the pick along with
  the readings.

#### Notes and odd lines

- A line has a cell too many if a bare number follows the one under its last title, not counting a
  title such as Notes. So does a line that's wider than the titles, with a word under High or Low,
  or with more of its date under the next title, as in `(Thu)`, `'26` or `8 am`. If most lines do,
  no title is trusted, and a line with no cell to spare is refused. Otherwise a line with a number
  too many is refused.
- A note after the readings isn't a cell too many, if it starts with a word or an amount such as
  `2 inches`. Nor is `3 deer` among spaces, or any number under Notes, unless most lines have one.
  But a note on the first day can split a title, as the limits say.
- With titles or without, a line is refused if a time or other words have pushed its reading out of
  the others' column, or if it lacks a word that they have before it. So is one with a number in its
  date's cell where most have none, unless it's divided as they are and has all its readings
  besides. Then that's its year.
- Where spaces divide a log, a comma after a reading starts a note. On the first line, that may get
  it refused, but it isn't skipped as a heading if it begins as the next line does.

#### Limits of reading a paste

Some pastes get the wrong number knitted, with no warning.

- A reading that can't be read is no rival, so `2025-01-01, 34deg, 0.1` knits the rain, as its only
  column of numbers. Refusing it would also refuse `2025-01-01, 5mm, 34`. A log of lines such as
  `Jan 1 high 34, 0.1` knits the rain too.
- High Wind, Humidity High and Record High pass for the day's temperature.
- Where only spaces divide a table, the low fills a blank high.
- Where only spaces divide a table, a note on its first day can split a title of two words. So
  `Date Max Temp Low Notes` above `Jan 1 34 20 light rain` knits the lows.
- In a paste of a few days, readings that happen to look like a count of the days or a year are
  passed over for another column, as the 34 is in `Jan 1, 34, 0.1` above `Jan 2, 34, 0`.
- A cell too many can look like a note. If every line under `Date City Rain High Wind` is like
  `Jan 1 New York 0.1 34 NW`, the rain is knitted. It can also fill a title that has no cells.
- A bare number before one line's reading, as in `Jan 2 8 35`, is knitted if there are no titles, or
  if the reading could start a note. Among lines such as `Jan 1, 34`, the 35 of `Jan 2 35, 2` is
  taken for the year.
- `34,20` alone on a line is 34.2°, and a heading's comma, as in `Berlin,Germany`, can divide `3,5`.
- `5 below` is 5°, and lines such as `27.08, 22 degrees` get their dates knitted.
- A column of units, such as F and C, isn't read, so it can mix the two scales.

Some get a row too many or too few, or rows out of order.

- A heading with a date in numbers, such as `Exported 2026-01-09`, is taken for a day with no
  reading. That adds estimated rows as far as that date, or gets a whole year refused as too long,
  with no line named.
- With no dates, a heading such as `Elevation,12` is Day 1, and `Average,34.5` is a day below labels
  such as `Mon` or `Day 1`. Under `Wk,Mon,Tue,…`, each week's number is a day. `[34, 35, 31]` is
  just one day.
- With no dates, a first day such as `missing` or `34deg and snow` is skipped as a heading. Any word
  that starts each line passes for a label, so a blank line between `fog, 34` and `rain, 35` gets no
  row.
- A first line such as `Jan 1 - 7, snow` is a heading, unless the next is Jan 2.
- A bare `9` isn't a date, and nor is `2026-01-04 (Sun)` in one cell, or columns titled
  `YEAR,MO,DY`. Such lines are knitted in the order given, with no row for a missing day. An
  untitled `28 Feb 24 34` has no Feb 29.

Some are refused, though you'd expect them to be read.

- With no dates, a heading such as `24h` is refused as a day.
- The page refuses its own download if a day was estimated, since `about −0.2°` isn't a reading.

### The strand and the picture

These are proved, for whole stitches and rows.

- At any stitch, a yarn's length in the scarf is that of its stitches so far, and the yarns' lengths
  add up to all that's been knitted. At the last stitch, each is what that yarn's rows use.
- The stripes lie end to end over all the rows, each in its rows' yarn, and a yarn's stripes add up
  to what its rows use. Sorted, they lie in their own yarn's stretch, from cold to warm, with no
  overlap.
- A length such as `41.3 m` is rounded to the nearest tenth of a meter or a yard.

Turning the show's position into a stitch, the lengths on the road and in the balls, and places
along the road are only tested. So is that on a phone, yarn goes round the hoop's label, whether
it's the loose end or is being knitted.

### Saving, and replacing your readings

These are only tested.

- All that you enter is saved in your browser. A save that lacks pins, knitted rows or a fringe
  opens with none.
- If a save can't be read, the page shows the sample and says so, and leaves the save alone until
  your next change.
- That no pin or knitted row is left without a yarn is checked at every change, and a save that
  breaks this can't be read.

These are the limits.

- A sample, a file or Clear replaces your readings, and its Undo is gone after ten seconds or a
  reload. Of several dropped files, the last is kept.
- A browser that's killed may lose a minute of changes.

## Working on the code

A change has to pass both of these.

    stet prove --thorough
    stet test --thorough --scripts

The code is in site/src.

- project.stet holds what's been entered, and saved_pick.stet says what each form of a saved pick
  means.
- `rules/` chooses the bands. When there are none, obstacles.stet decides what's to blame, and
  offers.stet what's offered.
- `readings/` reads a paste. Start at pasted.stet. The passes are in order in passes.stet, and the
  refusals in refusals.stet.
- `stage/` paints and plays the canvas, and `panels/` has the forms and tables.
- The tests share helpers.tests, readings/helpers.tests and rules/fixtures.tests.

The page tests read the scarf's rows, its fringes and the road's strand back from the canvas's
pixels. They read its words, and where each is written, through the port `Words`: the balls' labels,
the lengths by color, the hoop's label, the road's numbers, the months and the lifeline's tag.
Pixels show that a label, a tag and the road's numbers leave ink in their places. No test shows that
a word is legible, or that nothing covers it, apart from the loose end's button and the road's first
number, and loose yarn and the hoop's label.

The page uses Stet's look, data_table, sortable, uploads, toasts and icons. It leaves out zoomable,
since the hoop paints stitches afresh where zooming would enlarge pixels, and tooltips, since a row
on a canvas isn't an element. It has no tabs, so that the yarn and its bands are seen together.
The pins are a list of fields and not a data_table, since they're a form with nothing to sort.
