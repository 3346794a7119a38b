# Reviews

## 2027-01-08, at dfa377d

### What I tried

- 200 drawn projects with ties, fringes, reserves, pins and knitted rows, on the page, against a
  search of all bands. Rows, Uses, Left over and every offer agreed.
- About 190 pastes: weather services' layouts, spreadsheet columns, and logs kept by hand. Files of
  up to 926 KB, with 900 columns or 40,000 lines, each took under three seconds.
- Odd text in the length, fringe and pin fields, replacing readings and undoing that, removing two
  yarns, full storage, the download, 150 random steps, and pictures at 390 and 1280 pixels.

### Bugs, worst first

Each was seen on the page in Chromium. `⏎` is a new line. The first inputs of 1 and 4, and inputs
like 2's last and 3's first, did the same at a whole year's length.

1. **One missing comma after a date knits that day's next number, with no warning.**
   - `Date,High,Low⏎Jan 1, 34, 20⏎Jan 2 35, 21⏎Jan 3, 31, 19` should give 34°, 35° and 31°, or be
     refused. README.md says that the 34 of `Jan 1 34, 20` is a column of its own, and a 35 on one
     line is no year. It gives 34°, **21°** and 31° as High, so Jan 2 is in the coldest yarn though
     it's the warmest day. With dates such as `2025-01-02`, it's right.
   - `Jan 1 34⏎Jan 2 35 snow, 2⏎Jan 3 31` knits Jan 2 as **2°**.
   - `Jan 1 34, snow⏎Jan 2 35⏎Jan 3 31` is refused because "snow" isn't a temperature.
2. **A line with one cell more than the titles knits another column, with no warning.** Each of
   these should give the highs, or ask, or be refused. README.md says that the page asks "if the
   titles may be above the wrong columns". Each time, the page says that it's knitting High.
   - `Date Sky Low High⏎2025-01-01 sunny 20 34⏎2025-01-02 partly cloudy 21 35⏎2025-01-03 fog 19 31`
     gives 34°, **21°** and 31°.
   - So does `Date,Note,Low,High⏎2025-01-01,fine,20,34⏎2025-01-02,snow, windy,21,35⏎2025-01-03,fine,19,31`.
   - `Date,Rain,High⏎Wed, 1/1/2025, 0.1, 34⏎Thu, 1/2/2025, 0, 35` knits **the rain**, 0.1° and 0°.
3. **With no dates, a missing day can vanish, and every later day moves up a row.** README.md says
   that a blank or `NA` is a gap, and that a gap among readings with no dates is refused.
   - `High⏎34⏎⏎35`, which is a spreadsheet's column with an empty cell, gives two days, with 35° as
     Day 2. Nothing mentions the blank. So does `High⇥Low⏎34⇥20⏎⇥⏎35⇥21`, where `⇥` is a tab.
   - `High⏎NA⏎34⏎35` gives two days, with 34° as Day 1, and "Skipped 2 heading lines". The same `NA`
     one line lower is refused. `34deg⏎35⏎36` loses its first day in the same way, though README.md
     says that `34deg` is refused.
4. **A first day whose note has a comma loses its row or its reading.** SPEC.md gives every day a row.
   - `Jan 1 34 snow, windy⏎Jan 2 35⏎Jan 3 31` should give three days, or be refused. It gives Jan 2
     and Jan 3, and "Skipped 1 heading line".
   - `Jan 1 - 34, snow⏎Jan 2 - 35⏎Jan 3 - 31` drops the 34, and estimates Jan 1 as about 35°.
5. **Undoing two removals, the older first, reorders the yarns and loses a pin.** Take Blue, Cream
   and Red, with 20 m each, a meter to a row, and `0, 5, 10, 15, 20, 25, 30`. Pin Cream at 5 and Red
   at 25, which gives B C C C C R R. Remove Blue and then Cream. Press Undo on "Removed Blue", and
   then on "Removed Cream". With both undone, the project should be as it was, and it is if they're
   pressed the other way round. Instead the yarns are **Cream, Blue, Red**, Red is pinned at 5°, the
   25° pin is gone, and the rows are C R R R R R R. With no pins, the order is just as wrong.
6. **Two smaller ways to get the wrong count of days.**
   - `Day,High⏎Day 1,34⏎Day 2,35⏎Average,34.5` knits the average as Day 3. README.md says that it's
     refused where the days are numbered.
   - `[34, 35, 31]` gives one day, of 35°. It should give three, or be refused.

### For the owner to decide

README.md allows these, or doesn't rule them out, but each could hurt a knitter. I saw each one.

- **She can be told only to rip back, where a shorter fringe would do.** With the readings of bug 5,
  and 3, 20 and 4 m, mark all 7 rows as knitted and set a fringe of 10 cm. The page says "Your
  knitted rows are in the way", and its one offer is "Rip back to row 1". A fringe of 5 cm keeps all
  7. With 3 m each, Pin all and a fringe of 50 cm, there's no offer at all.
- **A fringe that will never be tied there can stop a year in progress.** With 20, 20 and 4 m and a
  fringe of 10 cm, `0, 5, 10, 15, 20, 25, 30, 10` fits. Pin all, and paste just its first seven days.
  There's no scarf, she's offered more Red, and she can't mark a row as knitted.
- **Something other than the day's temperature is knitted without asking:**
  - the rain, in `2025-01-01, 34deg, 0.1`, and in a year of lines like `Jan 1 high 34, 0.1`;
  - the humidity, under `Date,Humidity High,Temp High`;
  - the low, where only spaces divide `Date High Low` and a high is blank;
  - the decimals, 5° and 2°, in `Berlin,Germany⏎3,5⏎4,2`;
  - the week's number as a day, in `Wk,Mon,Tue,Wed,Thu,Fri,Sat,Sun⏎1,34,35,31,30,29,31,33`;
  - the average as a day, in `Day,High⏎Mon,34⏎Tue,35⏎Average,34.5`.
- **Scales can be mixed with no warning.** `Date,Temp,Unit⏎2025-01-01,34,F⏎2025-01-02,2,C` knits the
  warmer day in the colder yarn. And beside `0c, 10c, 30c`, a pin typed as `50°F` is set at 50°, so
  every row is the coldest yarn.

## 2027-01-08, a second review, at 92db4c0

The code hasn't changed since the review above, so its bugs are still open. None is repeated here.

### What I tried

- On the page: opening a file again, a newer one, and ones that are empty, cut short, in UTF-16 or
  the page's own download. Two tabs on one project, pressing a button with a field half typed, and
  shortening the year under the pattern's open page. Dragging the loose end by mouse and by finger,
  resizing and changing units during the show, and 16 yarns with 200 stitches at 320 pixels. Only
  the files showed a bug.
- On a scratch build of the code that reads a paste: 20,000 logs made from known answers, in 49
  ways of writing the day, and about 90 written by hand. Also 150,000 damaged or half-typed pastes,
  of which none panicked.

### Bugs, worst first

Each was seen on the page in Chromium. `⏎` is a new line. The yarns are Blue, Cream and Red, with
20 m each and a meter to a row.

1. **Opening a CSV forgets the column that she picked, and she can be told to rip back good rows.**
   README.md says that a pick "holds as long as that column has the same title". Open a file of
   `Date,High,Low⏎2026-01-01,30,10⏎2026-01-02,40,20⏎2026-01-03,50,0` and pick Low, which gives C R B.
   - Mark 3 rows as knitted, and open the same file with `2026-01-04,35,15` added, as she would each
     time that the year grows. It should give C R B R, and does if she pastes that text. Instead the
     page goes back to **High**, says "Your knitted rows are in the way", and offers only **"Rip back
     to row 2"**. The menu shows High, but no message says that the column changed.
   - With Pin all in place of the knitted rows, it knits the highs in the lows' bands: **R R R R**.
   - Opening the unchanged file again also goes back to High, with no message and no Undo.
2. **One skipped day makes the page knit the days' numbers as the temperatures.**
   `Day High⏎Mon 1 34⏎Tue 2 35⏎Thu 4 31` should give 34°, 35° and 31°, as it does with `Wed 3` for
   `Thu 4`. README.md says that such lines are knitted in order, and that a count of the days is no
   rival even if it skips one. It gives **1°, 2° and 4°** as High, without asking. So does
   `Date High Low⏎Day 1 34 20⏎Day 2 35 21⏎Day 4 31 19`. In a whole year like the first, one missing
   line turned all 364 rows into days of the month.
3. **A bracketed weekday or a year such as `'26` makes the page knit the column before High.** Each
   of these should give the highs, or ask, or be refused. The page says that it's knitting High.
   It's like bug 2 above, but every line here is alike, and has just a date and its two readings.
   - `Date Low High⏎2026-01-01 (Thu) 20 34⏎2026-01-02 (Fri) 21 35⏎2026-01-03 (Sat) 19 31` knits
     **the lows**, and so does a whole year of such lines.
   - `Date Rain High⏎1 Jan '26 0.1 34⏎2 Jan '26 0 35⏎3 Jan '26 0.2 31` knits **the rain**.
4. **One time of day in a log is knitted as that day's reading.** `Jan 1 34⏎Jan 2 8 am 35⏎Jan 3 31`
   should give 34°, 35° and 31°, as it does with a comma before each reading, or be refused. It
   gives 34°, **8°** and 31° with no warning, so the warmest day is in the coldest yarn.
5. **A heading with a date in it adds rows for days that she never listed.** README.md says that
   lines above the first reading are headings, unless a date is "on its own".
   - `Exported 2026-01-09⏎2026-01-01 34⏎2026-01-02 35` should give two days, and skip one heading. It
     gives **nine**, with seven marked as estimates. So does `Exported on,2026-01-09` above a CSV's
     lines. `Started 12/28/2025` above January's readings adds four rows at the start.
   - Above all 365 days of 2026, `Exported 2027-01-01` adds a 366th row. `Exported 2027-01-08` gets
     the year refused, since "These readings span 373 days", and no line is named.

### For the owner to decide

README.md allows these, or doesn't rule them out, but each could hurt a knitter. I saw each one.

- **One press can lose her work.** A sample's button replaces her readings, and its Undo is gone
  after ten seconds or a reload. Unpin all has no Undo, though she may no longer have last year's
  weather, on which she chose the pins.
- **Her pick is also dropped, with no message,** if she presses Clear before pasting the same table,
  or if the table gains a column before Low. The page goes back to High.
- **Some dates are taken for labels.** `2026-01-04 (Sun),31⏎2026-01-02 (Fri),35⏎2026-01-01 (Thu),34`
  under `Date,High` is knitted backward, with no row for Jan 3. Under `YEAR,MO,DY,Temp`, a missing
  day gets no row either. The page only says "in the order given".
- **Something other than the day's temperature is knitted without asking:**
  - 5° for −5°, in `Jan 1 5⏎Jan 2 5 below⏎Jan 3 4`;
  - the records, under `Date,Record High,High,Low`;
  - the dates, as 27.1°, 28.1° and 29.1°, in `27.08, 22 degrees⏎28.08, 19 degrees⏎29.08, 24 degrees`;
  - a heading's number as Day 1, in `Elevation,12⏎Mon,34⏎Tue,35`.
- **The page refuses its own download if a day was estimated,** since `about −0.2°` isn't a reading.
