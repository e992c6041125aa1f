# Reviews

## 9 January 2027, at b9e9459

Four bugs, of which the first two give wrong pay with no notice. None is in the pricing itself.

Tried on the built page in Chromium, by mouse, keys and touch:

- 50 random plans with 652 shifts, against a separate model that prices each minute. Every total and
  every move in Sharp shifts agreed to the cent, and each worker's shifts added up.
- Odd names, headings, times, rates, breaks and notes, the ends of the calendar, the same line or
  file twice, and shifts.csv pasted back in.
- Painting, bad settings, replacing work and undoing that, two tabs, full storage, a save that's cut
  short, and large amounts on a phone.
- 26,000 shifts: 2 s to paste, 0.4 s for a key, and up to 8 s for Sharp shifts. One worker's 365
  shifts with no full rest took 1 s there.

Each case below starts from the sample's charts, and gives the current chart's pay.

### Bugs

**1. Some names that differ only in case, apostrophe or spacing are two workers, who lose their
overtime.** Paste:

    Mehmet Yılmaz, 2027-04-05, 07:00, 17:00, 20
    Mehmet Yılmaz, 2027-04-06, 07:00, 17:00, 20
    Mehmet Yılmaz, 2027-04-07, 07:00, 17:00, 20
    MEHMET YILMAZ, 2027-04-08, 07:00, 17:00, 20
    MEHMET YILMAZ, 2027-04-09, 07:00, 17:00, 20

- Right: one worker, $1,100.00, who gains $20.00. README.md says that names which "differ only in
  case, spacing, the curl of an apostrophe or invisible characters are the same", and `Ana Silva`
  with `ANA  SILVA` does give that.
- Seen: two workers, $1,000.00, no difference and no notice. The same goes for `İpek Demir` with
  `İPEK DEMİR`, `Jan van 't Hof` with `Jan van ‘t Hof`, `J. Silva` with `J.Silva`, `"Silva, Ana"`
  with `"Silva,Ana"`, and `山田 太郎` with `山田太郎`.

**2. Under "Break (hh:mm)", a break with no colon is taken for decimal hours.** Paste:

    Worker,Date,Start,End,Rate,Break (hh:mm)
    Ana,2027-04-06,06:00,18:00,20,10

- Right: a break of 10 minutes and $236.67, or else the line is refused. README.md says that a break
  is "in minutes, or in hours under 'Break (hours)'", and this heading isn't that one.
- Seen: a break of 10 hours and $40.00, with no notice. Likewise `0600,2200,20,0015` has a break of
  15 hours and pays $20.00, and `0800,1630,20,0.30` has one of 18 minutes and pays $164.00, where 30
  minutes would give $160.00.

**3. Good rows from a spreadsheet are refused for what's in a note or a name.** Under the heading
`Worker,Date,Start,End,Rate,Note`, paste or open:

    Ana,2027-04-06,08:00,16:00,20,late; bus; called; ok

- Right: $160.00, with the notice that Note isn't used. It's valid CSV, and the page says "Rows from
  a spreadsheet paste as they are."
- Seen: the shift is left out, with "“bus” isn't a date". With the note in quotes, it's left out with
  "A quotation mark is out of place", though none is. A quoted note of two lines gets that message
  twice, and a row with tabs whose worker is `Robert "Bob" Lee` gets it too. The totals do say that
  lines are left out.

**4. A click on a holiday is lost just after Overtime 2 is filled in.** On the sample, enter 100 for
Overtime 2. Type 3 in "Overtime 2 after", and without pressing Enter, click 29 March in the calendar.

- Right: the 3 is taken and the date is unticked, which gives $11,852.72.
- Seen: the 3 is taken, but the calendar jumps by 50 pixels and the date stays ticked, at $12,340.65.
  A second click works. It also happens after typing the rate, and with a tap on a phone.

### For the owner to decide

These follow README.md or fall in a gap that it names, but could hurt.

- **A shift that the proposal doesn't touch can show a loss.** At $23.25, Ana works 13:00–20:30 on
  5 April 2027, and 07:00–14:30 on the 6th and 7th. The last two are plain time on both charts, but
  show +$0.01 and −$0.01. That's the price of a ledger that agrees with the payslips. Is it wanted?
- **A rest that's just too short makes the next whole shift overtime.** Give the proposal a rest of
  12 hours, overtime after 8 hours a day, and Overtime 2 at 100% after 3. At $20, shifts of
  06:00–18:15 with a break of 30 minutes on 6 to 8 April pay $280, $470 and $470. Nothing by the
  totals says that three days were counted as one.
- **"Go back to the sample factory" doesn't ask,** and replaces both charts and the timesheet. Undo
  brings them back, but not after a reload, and the charts can't be saved to a file.
- **The order of dates outlasts its file.** Choose "Day first", and then open a month-first file whose
  days are all 12 or less. Saturday `04/10/2027` is priced as Monday 4 October, $160.00 for $240.00,
  and the page doesn't ask again.
- **Some slips are priced with no notice.** `7:00, 7:30`, meant as 12½ hours, is paid as 30 minutes.
  Under "Lunch", `1` is one minute. `24,50` between commas is $24 and a break of 50 minutes. A line
  that's typed in the usual order, below a heading that has Break before Rate, swaps the two.

## 9 January 2027, second review, at 45340b0

Four more bugs, numbered on from those above, which are still open. Two give wrong pay, and two are
small. Again, none is in the pricing itself.

Tried on the built page in Chromium, in places that the first review doesn't list:

- "What each change costs" and pay-lines.csv, on 40 random plans with 807 shifts, against a separate
  model that prices each minute. All 536 changes and 1,586 lines agreed. The lines of 29 payslips in
  which equal rivals tie weren't compared. Dropping every change left no difference.
- Ctrl+Z from the fields, the ticks and the week, changing charts with a rate half entered, Set hours,
  a drag that leaves the week or is called off, and a dropped file or text.
- Searching, sorting and paging the tables, names that look like formulas in the downloads, names
  that run right to left, and dark mode.
- Other programs' headings and formats, and a timesheet that ends within a pay week.
- 26,000 lines that are all refused took 0.5 s for a key. With 20,000 good lines for 2,000 workers
  and 20,000 refused ones below them, a key took 3 s.

Each case starts from the sample.

### Bugs

**5. Ctrl+Z in the timesheet changes a pay setting that's off the screen.** On the proposed chart,
enter 35 for the Night rate. Press Paste shifts, then Clear, then Ctrl+Z. Click in the timesheet, and
paste:

    Ana, 2027-04-06, 22:00, 06:00, 20

- Right: Ctrl+Z takes back Clear, as the Undo button does, or else does nothing. Night stays at 35%,
  and Ana's proposed pay is $216.00.
- Seen: the timesheet stays empty, so Ctrl+Z seems to have done nothing. But Night is back at 30%,
  with no scroll or message, and the proposal pays her $208.00. That's saved, and outlasts a reload.
  The same happens after "Remove them", and after dropping a file, where the page says "Undo takes
  this back". A weekly threshold of 35 went back to 38 in the same way.

**6. Under a heading with just one title that the page knows, the columns are mixed up and priced.**
Paste, in place of the sample's shifts:

    Employee Name,Work Day,Time-In,Time-Out,Break Mins,Rate
    Ana,2027-04-06,08:00,16:00,30,24

- Right: $180.00, or else Ana's line is refused, as it is with `Date` for `Work Day`. README.md only
  counts a line with two known titles as a heading. But the page says "With a heading, the columns
  can be in any order", and the 24 is under "Rate".
- Seen: $228.00, at $30 an hour with a break of 24 minutes. The one notice is that a line is left
  out, and that's the heading, so it looks harmless. Under
  `Employee Name,Date,Clock-in,Clock-out,Hours,Hourly Pay`, a row that ends `8,24` is likewise paid
  $60.80 for $192.00.

**7. A time with a no-break space before AM or PM is refused.** Paste
`Ana,2027-04-06,8:00 AM,4:00 PM,20`, with U+202F or U+00A0 for each space. Some programs write times
that way.

- Right: $160.00, as with plain spaces, which look the same.
- Seen: the line is left out, with "“8:00 AM” isn't a time", and nothing shows what to mend.

**8. A name in Arabic or Hebrew turns the summary's amount round.** Paste, in place of the sample's
shifts:

    محمد علي,2027-04-10,06:00,14:00,22

- Right: "Worse off" has the name and then −$66.00, as the table has it.
- Seen: it's drawn as `66.00$−`, before the name. A Hebrew name's gain is drawn as `$12.00+`. The
  timesheet's field also draws this line's figures as `10,06:00,14:00,22-04-2027`, which reads as
  another date. The pay is right.

### For the owner to decide

- **Moving the pay week shows a loss that comes from where the timesheet ends.** Ana works
  07:00–17:00 on 5 to 9 April 2027, at $20. Copy the current chart to the proposal, and start its pay
  week on Thursday. She's shown as $100.00 worse off, or 9.1%. It's still $100.00 with two or four
  such weeks, since every whole pay week pays her the same. Should the page say that the first and
  last pay weeks are incomplete?
- **"To put it elsewhere, write two lines" has two traps,** for a break in a night shift. At $20,
  Friday 9 April 22:00–02:00 and 02:30–06:00 pay $207.50 if both lines keep the shift's date, and
  $242.50 if the second has Saturday's. There's no notice. And Sharp shifts moves each line by itself,
  so 29 March 22:00–06:00 at $24.50 with a break of 30 minutes shows −$15.31 as one line, but at most
  −$12.25 as two.
- **Sharp shifts can turn on a holiday that isn't on offer.** With only Sunday 28 March 16:00–24:00 at
  $20, it shows +$7.50 for 30 minutes later, from the sample's hidden tick on the 29th, while the page
  says "No Monday is ticked". The same shift on 30 May isn't sharp, and 31 May can't be ticked.
- **A rate under a title that isn't known gives way to an old one.** Below a line for Ana at $20, paste
  a heading that ends `Pay per hour`, and a shift of 8 hours for her at 30. It pays $160.00 for
  $240.00. The notice says that the column isn't used, but not that the old rate is.
- **A mistyped year is hard to find.** `2026-04-10` for Saturday `2027-04-10` pays $160.00 for
  $240.00, with no notice, and the worker's dialog gives no years.
- **Some common formats are refused,** and listed: a rate of `24.5000`, a break of `30.00` or `0.00`
  minutes, and the date `4/6/27`. Should they be read?
