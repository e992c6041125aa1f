# Reviews

## 9 January 2027, at b9e9459

Four bugs, of which the first two give wrong pay with no notice. None is in the pricing itself.

Tried on the built page in Chromium, by mouse, keys and touch:

- 50 random plans with 652 shifts, against a separate model that prices each minute. Every total and
  every move in Sharp shifts agreed to the cent, and each worker's shifts added up.
- Odd names, headings, times, rates, breaks and notes, the ends of the calendar, the same line or
  file twice, and shifts.csv pasted back in.
- Painting, bad settings, replacing work and undoing that, two tabs, full storage, a save that's cut
  short, and large amounts on a phone.
- 26,000 shifts: 2 s to paste, 0.4 s for a key, and up to 8 s for Sharp shifts. One worker's 365
  shifts with no full rest took 1 s there.

Each case below starts from the sample's charts, and gives the current chart's pay.

### Bugs

**1. Some names that differ only in case, apostrophe or spacing are two workers, who lose their
overtime.** Paste:

    Mehmet Yılmaz, 2027-04-05, 07:00, 17:00, 20
    Mehmet Yılmaz, 2027-04-06, 07:00, 17:00, 20
    Mehmet Yılmaz, 2027-04-07, 07:00, 17:00, 20
    MEHMET YILMAZ, 2027-04-08, 07:00, 17:00, 20
    MEHMET YILMAZ, 2027-04-09, 07:00, 17:00, 20

- Right: one worker, $1,100.00, who gains $20.00. README.md says that names which "differ only in
  case, spacing, the curl of an apostrophe or invisible characters are the same", and `Ana Silva`
  with `ANA  SILVA` does give that.
- Seen: two workers, $1,000.00, no difference and no notice. The same goes for `İpek Demir` with
  `İPEK DEMİR`, `Jan van 't Hof` with `Jan van ‘t Hof`, `J. Silva` with `J.Silva`, `"Silva, Ana"`
  with `"Silva,Ana"`, and `山田 太郎` with `山田太郎`.

**2. Under "Break (hh:mm)", a break with no colon is taken for decimal hours.** Paste:

    Worker,Date,Start,End,Rate,Break (hh:mm)
    Ana,2027-04-06,06:00,18:00,20,10

- Right: a break of 10 minutes and $236.67, or else the line is refused. README.md says that a break
  is "in minutes, or in hours under 'Break (hours)'", and this heading isn't that one.
- Seen: a break of 10 hours and $40.00, with no notice. Likewise `0600,2200,20,0015` has a break of
  15 hours and pays $20.00, and `0800,1630,20,0.30` has one of 18 minutes and pays $164.00, where 30
  minutes would give $160.00.

**3. Good rows from a spreadsheet are refused for what's in a note or a name.** Under the heading
`Worker,Date,Start,End,Rate,Note`, paste or open:

    Ana,2027-04-06,08:00,16:00,20,late; bus; called; ok

- Right: $160.00, with the notice that Note isn't used. It's valid CSV, and the page says "Rows from
  a spreadsheet paste as they are."
- Seen: the shift is left out, with "“bus” isn't a date". With the note in quotes, it's left out with
  "A quotation mark is out of place", though none is. A quoted note of two lines gets that message
  twice, and a row with tabs whose worker is `Robert "Bob" Lee` gets it too. The totals do say that
  lines are left out.

**4. A click on a holiday is lost just after Overtime 2 is filled in.** On the sample, enter 100 for
Overtime 2. Type 3 in "Overtime 2 after", and without pressing Enter, click 29 March in the calendar.

- Right: the 3 is taken and the date is unticked, which gives $11,852.72.
- Seen: the 3 is taken, but the calendar jumps by 50 pixels and the date stays ticked, at $12,340.65.
  A second click works. It also happens after typing the rate, and with a tap on a phone.

### For the owner to decide

These follow README.md or fall in a gap that it names, but could hurt.

- **A shift that the proposal doesn't touch can show a loss.** At $23.25, Ana works 13:00–20:30 on
  5 April 2027, and 07:00–14:30 on the 6th and 7th. The last two are plain time on both charts, but
  show +$0.01 and −$0.01. That's the price of a ledger that agrees with the payslips. Is it wanted?
- **A rest that's just too short makes the next whole shift overtime.** Give the proposal a rest of
  12 hours, overtime after 8 hours a day, and Overtime 2 at 100% after 3. At $20, shifts of
  06:00–18:15 with a break of 30 minutes on 6 to 8 April pay $280, $470 and $470. Nothing by the
  totals says that three days were counted as one.
- **"Go back to the sample factory" doesn't ask,** and replaces both charts and the timesheet. Undo
  brings them back, but not after a reload, and the charts can't be saved to a file.
- **The order of dates outlasts its file.** Choose "Day first", and then open a month-first file whose
  days are all 12 or less. Saturday `04/10/2027` is priced as Monday 4 October, $160.00 for $240.00,
  and the page doesn't ask again.
- **Some slips are priced with no notice.** `7:00, 7:30`, meant as 12½ hours, is paid as 30 minutes.
  Under "Lunch", `1` is one minute. `24,50` between commas is $24 and a break of 50 minutes. A line
  that's typed in the usual order, below a heading that has Break before Rate, swaps the two.
