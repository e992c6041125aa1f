# Pay Premium Week

This page shows a factory's payroll officer what a change to premium pay would do. You paint night,
weekend and holiday pay over the week, paste a timesheet, and see who gains or loses under the
proposal. The page has no server, and keeps its data in the browser. It's written in Stet, whose pages
are experimental, and has only been tried in Chromium.

    stet run --watch    # serves it at http://127.0.0.1:8080
    stet test           # runs the tests
    stet prove          # proves the claims
    stet release        # writes the site to site/dist

The arithmetic of pay is proved, but reading the timesheet and drawing the page are only tested.
[What's proved and what's tested](#whats-proved-and-whats-tested) has the details.

## Comparing a proposal with today's pay

A *chart* is one set of pay rules, and the page has two: the current one and the proposed one. It
opens on a made-up sample factory, whose proposal costs almost nothing but moves pay between people.

1. Choose the **Current chart** or the **Proposed chart**, and the Night, Weekend or Holiday layer.
   Then drag over the week to paint its hours. A drag that starts on that layer's paint erases. You
   can also use the arrow keys and Space, or **Set hours**.
2. Set the rates, the pay week and when overtime begins. For each pair of premiums, say whether they
   **add** or only the **highest** is paid.
3. Press **Paste shifts**, then **Clear** to remove the sample's, and paste your own. Each line is one
   shift: `worker, date, start, end, hourly rate, unpaid break`.
4. Tick the dates that are holidays, in the calendar under the overtime settings.
5. Read each worker's difference under **Who gains or loses**, and click a worker for both payslips.
   **What each change costs** takes the proposal apart, and **Sharp shifts** lists the shifts whose pay
   would change sharply if they began a little earlier or later.

### An example

Start from the sample. Press **Paste shifts**, then **Clear**, and paste this Friday night, which is
at $20 an hour and has a break of 30 minutes:

    Ana, 2027-04-09, 22:00, 06:00, 20, 30

The totals show $242.50 under the current chart and $195.00 under the proposal, so Ana loses $47.50.
Choose **Who gains or loses** and click **Ana** to see why. Her payslips have these lines:

| Chart | Paid as | Time | Pay |
|-|-|-|-|
| Current | Night +25% | 2h | $50.00 |
| Current | Night + Weekend +75% | 5h 30m | $192.50 |
| Proposed | Night +30% | 7h 30m | $195.00 |

The proposal pays more for nights, but it no longer counts Saturday morning as the weekend.

## Rules and limits

Check these against your own agreement before relying on the figures.

### Premiums and payslips

- **Premiums add, and never compound.** Each is a percentage of the hourly rate. Overtime is a
  premium too, which adds or competes like the others.
- **Only the highest of rivals applies, even where that lowers pay.** Weekend at 60% replaces Night
  and Overtime at 30% + 50%, and the page warns when a chart allows that. Premiums are taken from the
  highest down, and one that has been replaced can't replace another. A tie is settled in the way that
  pays more.
- **A line on a payslip** has all of a worker's minutes in one pay week at one rate with the same
  premiums. Pay is rounded once for each line, and never by the shift. Money is shown in dollars.

### Painting the week, and holidays

- **Bands are painted in half hours,** on a week that runs from Monday to Sunday whenever the pay week
  starts.
- **The picture of the week** and the colors of its bars leave out overtime. They show either a week
  with holidays, in which every date is ticked, or an ordinary week, in which none is. The picture
  opens with holidays, and goes back to them when you choose the Holiday layer or paint on it. The
  switch changes no pay.
- **A minute earns Holiday** when its half hour is painted Holiday on that chart and its own date is
  ticked, so hours that run past midnight need the next date ticked too. Both charts share the ticks.
  The sample ticks only 29 March 2027.
- **The dates on offer** are those whose weekday has Holiday paint on either chart, in the weeks from
  Monday to Sunday that the shifts reach. The page names each painted weekday that has dates on offer
  and none of them ticked. A tick is kept while its date isn't on offer, and Sharp shifts still counts
  it.
- **A click on a holiday can be lost** straight after typing in an Overtime 2 field, since the
  calendar moves. Click it again.

### Overtime and the pay week

Each chart has its own settings, which are saved, undone and copied with it. Hours have up to two
decimals, and are taken to the nearest minute. A bad entry is refused, and changes nothing.

| Setting | Range | Unless you change it |
|-|-|-|
| Overtime after, in hours a week | 0 to 168 | the sample's 40 or 38 |
| The pay week starts | any weekday, at any half hour | Monday 00:00 |
| Rest between working days | 0 to 12 hours | 8 |
| Overtime after, in hours a day | 0 to 24, or blank for none | blank |
| Overtime 2 | 0 to 1000%, after 0 to 24 hours of overtime, or blank for none | blank |

- **A new pay week** starts the weekly count and a payslip's lines again, even within a shift. "Week
  of" is the date on which it starts. Moving the pay week can show a difference that only comes from
  the timesheet's incomplete first and last weeks.
- **A working day** begins with a shift that starts at least the rest after the worker's previous one
  ends. Any other shift continues the day. Midnight, a break or a new pay week never ends one.
- **A minute is overtime** when its working day already has the daily threshold of paid minutes, or
  its pay week already has the weekly threshold of minutes that weren't overtime. So daily overtime
  never counts toward the week's threshold, and five days of 10 hours have 10 hours of it, not 18.
- **Overtime 2** takes Overtime's place once the working day already has that many hours of overtime,
  of either kind, even where a rival replaced it. It adds or competes by Overtime's three choices, at
  its own rate. It has no effect while its rate or its hours are blank, or its rate isn't above
  Overtime's, and the page says so.
- **Each slice of overtime** in a worker's dialog says whether the day or the week made it overtime,
  and names the day if both did. A slice ends where that reason changes, but a payslip's line doesn't.

For overtime after eight hours, and double time after three hours of that, enter 8 hours a day, and
Overtime 2 at 100% after 3 hours.

### Each shift's pay

Under **Shifts, slice by slice**, a worker's dialog has each shift's pay under both charts, and its
difference. A *slice* is a stretch of a shift in which every minute is paid alike.

- **A shift's pay** is what its slices come to, in dollars and cents. Overtime belongs to the shift in
  which it's worked, and a shift that crosses midnight or the start of a pay week has one amount for
  each chart.
- **A worker's shifts add up to their payslip, to the cent,** so the ledger agrees with what's paid. A
  shift gets what it adds to its payslip lines, after the shifts before it. So three shifts that are
  each worth $174.375 on one line show $174.38, $174.37 and $174.38, and adding a later shift never
  changes one that you've booked.
- **A shift can be a cent from its exact worth** for each line that it's on. So one whose slices are
  alike under both charts can show a difference of a cent or so, where the charts treat the shifts
  before it differently, or start their pay weeks at different times.
- **A sharp shift** is one whose move changes the worker's pay by at least a chosen amount. The whole
  shift is moved, in steps of 15 minutes, up to an hour either way. This report is slow for a worker
  who goes months without a full rest, since each move then prices that whole working day again.

### The timesheet's lines and headings

- **A file replaces the timesheet,** and only one is taken at a time.
- **A line that can't be read,** or that overlaps one above, is listed and left out of the totals.
- **A line's cells** are parted by commas, semicolons or tabs, and each line may have its own
  separator. A note can hold any punctuation in a row that has its heading's separator.
- **A cell needs quotes** if it has the separator in it, and a quote that begins a cell has to be
  closed. Quotes within a cell are kept, as in `Robert "Bob" Lee`, but a name with an unpaired quote is
  refused. A cell can't have a line break, even in quotes. Each line of such a row is left out, and
  says so.
- **A heading** gives the order of the columns under it. A line is a heading if it has four filled
  cells or more, none beginning with a digit. So is a line that names two columns or more, with the
  date among them if it has figures.
- **A heading is refused** unless it names the worker, date, start and end, and has no time in it. It
  can't name a column twice, as "Employee" beside "Employee Name" does. Nor can it have an open quote,
  a line break in a title, or words in brackets that may change a column's meaning, as in "Rate (per
  day)". A refused heading is listed as a problem, and so are the lines under it.

### Dates, times, breaks and rates

- **A date like 03/04/2027** is read in the order that's chosen on the page. That choice outlasts its
  file, so check it when you open another. But `(dd/mm/yyyy)` or `(mm/dd/yyyy)` after the date's title,
  in capitals or not, settles the order until the next heading, and those lines never ask.
- **`2027-03-30` is read anywhere,** and so is `30-Mar-2027`, with an English month of three letters in
  any case. A year needs four digits, so `4/10/27` is refused.
- **Times are by the wall clock,** so 22:00 to 06:00 is eight hours even when the clocks change. A
  shift lasts at most 24 hours. A time with a no-break space in it is refused.
- **A break is in the middle of its shift,** which decides the premium that it loses. To put it
  elsewhere, write the shift as two lines. A line that starts after midnight needs the next date.
- **A break is in minutes,** or in hours under "Break (hours)", and `0:30` is read anywhere. A break of
  `30.00` minutes is refused. Under "(hh:mm)" or "(h:mm)", so is one with no colon, unless it's blank
  or zero.
- **A rate has up to two decimals,** so `24.5000` is refused. Between commas, `24,50` is a rate of $24
  and a break of 50 minutes.
- **A blank rate** is that worker's last one above. A rate under a title that the page doesn't know
  counts as blank, and so gives way to that one. But a line that's left out may be a raise, so anyone
  that it names needs a rate again.

### Workers' names

- **One name is one worker,** so two people with one name are priced as one, and a misspelled name is
  another worker. Case and invisible characters don't matter. The letters i, ı, I and İ count as one,
  and an apostrophe that curls either way counts as a straight one. Other accents count, so José isn't
  Jose.
- **Spaces in a name** are ignored beside punctuation, as in `J. Silva`, and between Chinese or
  Japanese characters. Anywhere else they part words, however many there are, so Li Na isn't Lina.
- **An Arabic or Hebrew name** can turn round the figures beside it, though the pay is right.

### Notices and downloads

- **Notices by the totals** count the lines that are left out, count the priced shifts that last over
  16 hours with their break, and name the columns that aren't used. A column with no title is named
  by its number, once a priced line has something in it. The Timesheet tab lists the long shifts.
- **A notice never changes a figure,** so `9:00, 5:00` is paid as 20 hours, and a "Meal break" is paid.
- **Download** offers three files: every worker's difference, every payslip line and every shift's
  pay. If there are any notices, all three end with an empty row and then a row for each notice.

**Every shift's pay (CSV)** saves the amounts in the workers' dialogs as shifts.csv. It has a row for
each priced shift. Workers come in the same order as in the other downloads, and each one's shifts in
order of time.

| Column | What it has |
|-|-|
| Worker | The name, as in the other downloads |
| Date | The day on which the shift starts, as `2027-04-11` |
| Start, End | Its times, as `22:00` and `06:00`. An end at midnight is `24:00`, as on the page |
| Paid minutes | Its length, less its break |
| Rate | Its hourly rate |
| Current, Proposed | Its pay under each chart, as `220.00` |
| Difference | Proposed less Current, as `-4.00` |

### Undo, and what's kept

- **In a field that you type in,** the undo and redo keys only undo and redo that field's own typing,
  and never change another field. They don't take back Clear or a file, or reach the typing before one.
- **Anywhere else,** including on a tick or a drop-down list, Ctrl+Z is the Undo button, and the redo
  keys are the Redo button.
- **A reload keeps** the charts, the ticked dates, the timesheet and its order of dates. It doesn't
  keep the picture's switch, the choice of what counts as sharp, or Undo's steps. So "Go back to the
  sample factory" can't be undone after a reload.
- **In an old plan that was saved with weeks ticked,** each week becomes its seven dates.

## What's proved and what's tested

### Proved

Stet proves these rules for any chart and any shifts. The files are in site/src/rules.

The proofs of pay begin once the timesheet has been read. **What its cells say is only tested,** so a
misread break, or one person taken for two, can still give wrong pay. What the page draws, saves and
downloads is only tested too.

- **Timesheet lines.** Each line becomes one shift or is listed as a problem, unless it's blank or a
  heading (timesheet.stet).
- **Headings.** A heading is only followed if it names the worker, date, start and end. No column
  that it names is lost or mixed up with another. Four filled cells or more, none beginning with a
  digit, are always followed or refused as a heading (columns.stet). Once one is refused, no line is
  priced until another is followed (timesheet.stet). Finding one that has an open quote or a line
  break is only tested.
- **Blank rates.** A line that's left out gives nobody a rate, and anyone whose name is found in it
  needs a rate again (timesheet.stet).
- **Shifts.** A shift keeps the times, rate and length of break that were read for it, and the break
  is in the middle, to the minute. A worker's shifts never overlap, and a shift is only refused as an
  overlap if it shares a minute with another (rota.stet).
- **Slices.** Every paid minute is in exactly one slice, across midnight and the end of the week,
  and no unpaid minute is in any. A slice lies within one shift and one pay week, and has the shift's
  rate. Each of its minutes has earned just the premiums that the slice has (slices.stet).
- **Overtime.** A paid minute is overtime, or Overtime 2, exactly when "Overtime and the pay week"
  says so, and for the reason given there. Nobody works past the daily or the weekly threshold
  without overtime. With no daily threshold, overtime begins once the pay week's paid minutes reach
  the weekly one (overtime.stet). The settings' hours are taken to the nearest minute (chart.stet).
- **Holidays.** A minute earns Holiday exactly when its half hour is painted and its own date is
  ticked (slices.stet). A tick changes that for its own date alone, on both charts. An old save with
  whole weeks ticked keeps its charts, its timesheet and its holidays (plan.stet). In the weeks that
  are found to have shifts, the dates on offer and the warning of unticked weekdays follow "Painting
  the week, and holidays" (holidays.stet).
- **Notices.** Each of the three is given exactly when reading the timesheet found cause for it, with
  the right count or names. The long shifts that are listed are just the priced ones of over 16 hours
  (notices.stet).
- **Premiums.** Two that compete are never both paid, and one is only lost to a paid rival that's at
  least as high. A tie goes the way that pays most. The premiums that are paid add up, and never to
  less than the best one earned. Overtime 2 has Overtime's rivals, and the two are never both paid
  (premiums.stet).
- **Payslips.** There's one line for each pay week, rate and set of paid premiums, with exactly the
  minutes that belong on it. So no paid minute is left off, and no line pays two rivals. A line's pay
  is its exact worth, to the nearest cent with a half going up, and the lines add up to the total
  (payslip.stet).
- **Differences.** Each worker is listed with their two payslips' totals, and the differences add up
  to the factory's (comparison.stet). So do the costs of the proposal's changes (changes.stet).
- **Each shift's pay.** A worker's shifts add up to their payslip's total, and none is negative
  (payslip.stet). Each is listed once, in order of time, and their differences add up to the worker's
  (comparison.stet). A shift is paid its exact worth to within a cent for each of its *slices*. The
  closer limit above, of a cent for each payslip *line*, is only tested.
- **Sharp shifts.** Every shift is ranked by the largest change in pay that was found for it under
  either chart (swings.stet). Finding those changes is only tested.
- **Painting.** A stroke changes just its own half hours, in its own layer. A drag covers the
  rectangle between its corners (chart.stet).
- **The warning that a premium lowers pay.** If a chart lets one more premium lower a minute's pay,
  such a case is found, and otherwise none is. That allows for overtime at any hour, and for dates
  that are ticked or not (week.stet).
- **The picture's switch.** An ordinary week is the chart without its Holiday paint, and a week with
  holidays has all its paint (week.stet).

The proofs trust the few lines of code that look up a chart's paint, rates and pairs. They don't rule
out the page stopping with an error in place of an answer.

### Only tested

- **Reading the timesheet.** Generated timesheets, with headings and slips, are compared with the
  facts that they were written from. These and other tests check that a shift has the worker, date,
  times, rate and break that its line gave, and that a good line isn't refused, whatever its note has
  in it. They cover how a line is split into cells, and which lines are one row. They cover which other
  lines are headings, which titles name a column, and which columns are unused. They also cover which
  spellings are one worker, whom a left-out line names, the unit of a break, a date's weekday, the
  order of its day and month, and when the page asks for that order.
- **Slices and odd cents.** Tests check that a shift is cut no more often than it has to be, which
  shift gets an odd cent, and that a later shift never changes an earlier one. Generated payslips and
  each shift's pay are compared with a model that prices each minute by itself.
- **Sharp shifts.** Tests check which moves are tried, what each does to pay, and which shifts count as
  sharp. A move is compared with pricing all of the worker's shifts again.
- **What each change costs.** Each change's own cost is only tested, and so is how many workers gain or
  lose, by each change and in all.
- **The downloads.** Tests check that they have the page's figures, and that all three end with the
  notices, in the same words and order.
- **The page.** Tests check that it prices the right chart and shifts, refuses a bad setting, finds the
  weeks that have shifts, and knows the sample's lines. They cover what it draws, saves and undoes,
  including in a tab that missed another's change. They also check that the picture's switch changes no
  pay, that amounts fit a phone, and that undo and redo keys in one field leave the others alone. The
  largest timesheet in the tests has 5,000 shifts.
- **Old figures.** Tests check that the sample and an old save of it have the totals and the two
  downloads that they had before there was overtime by the day. They also check that an old save with
  every overtime setting opens with those settings and its totals, and that the example above is right.

### Checked as the page runs

The page checks that a saved plan's rates and hours are in range, and a bad save gives way to the
sample. It also checks that sums of money don't overflow, and that a shift lasts at most 24 hours and
stays within the calendar when it's moved. If one of those failed, the page would stop with an error,
and not give a wrong figure.

## The code

site/src/rules has no vars or views. workspace.stet, painter.stet and results.stet hold the state, and
site/src/views draws it. field_undo.stet keeps the browser's own undo within one field.

To read a timesheet, rows.stet gathers its lines into rows and splits them into cells, by the rules for
quotation marks in quotes.stet. columns.stet understands headings, cells.stet reads a date, a time, a
rate or a break, and timesheet.stet turns each row into a shift or a problem. What's typed in a chart's
settings is read by setting_text.stet.

The page uses Stet's look, data table, code field, tabs, dialog, menus, toasts, shortcuts, uploads,
icons and undo. It leaves four parts that might have fitted:

- The data table's grid, since a timesheet has to keep lines that don't parse, to be mended as text.
- The combobox's MultiSelect for the holidays, since it hides a year's dates in one long list.
- extra/sortable, since premiums compete by rate and in pairs, which no order or grouping can express.
- Tooltips, since a finger can't hover. The week and the slices explain themselves in a line of text.
