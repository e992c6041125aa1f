// One worker's shifts, which never overlap.
import ./clock { Minute, minutes_a_day }
import ./money { Wage }

// `line` is where the timesheet has it. A shift with no unpaid break has one of no length.
pub data Shift {
  key line: Int,
  start: Minute,
  break_start: Minute,
  break_end: Minute,
  end: Minute,
  wage: Wage,
} where start <= break_start <= break_end <= end and start < end <= start + minutes_a_day

// A timesheet only says how long a break was, so it's put in the middle of the shift.
pub fn Shift.new(line: Int, start: Minute, end: Minute, unpaid: Int, wage: Wage) -> Shift {
  require 0 <= unpaid < end - start <= minutes_a_day
  claim (result.line, result.start, result.end, result.wage) == (line, start, end, wage)
  claim result.break_end - result.break_start == unpaid
  claim result.paid_minutes() == end - start - unpaid

  // As much is worked after a break as before it. An odd minute goes after.
  claim if unpaid > 0 {
    0 <= (end - result.break_end) - (result.break_start - start) <= 1
  }

  break_start = if unpaid == 0 { end } else { start + (end - start - unpaid) / 2 }
  Shift { line, start, break_start, break_end: break_start + unpaid, end, wage }
}

pub fn Shift.paid_minutes(self) -> Int {
  claim result == @paid_between(@start, @end)

  (@break_start - @start) + (@end - @break_end)
}

pub spec fn Shift.pays(self, minute: Int) -> Bool {
  @start <= minute < @break_start or @break_end <= minute < @end
}

// How many of the minutes in from..to are paid.
pub fn Shift.paid_between(self, from: Minute, to: Minute) -> Int {
  claim 0 <= result <= minutes_a_day

  before_break = min(@break_start, to) - max(@start, from)
  after_break = min(@end, to) - max(@break_end, from)
  max(before_break, 0) + max(after_break, 0)
}

// The claims about a shift's paid minutes use `paid_between`, so this pins it down a minute at a
// time.
pub proof fn counts_each_paid_minute(shift: Shift, from: Minute, to: Minute, next: Minute) {
  claim shift.paid_between(from, from) == 0
  claim if from <= to and next == to + 1 {
    shift.paid_between(from, next)
      == shift.paid_between(from, to) + (if shift.pays(to) { 1 } else { 0 })
  }
}

pub fn are_apart(a: Shift, b: Shift) -> Bool {
  claim result == every minute in a.start..a.end { not (b.start <= minute < b.end) }

  a.end <= b.start or b.end <= a.start
}

// The shift would have overlapped the one on this line.
pub data Overlap { line: Int }

// The shifts are in order, and no minute is in two of them.
pub type Rota { pub readonly shifts: List<Shift> }
  claim every later in 0..@shifts.size {
    every earlier in 0..later { @shifts[earlier].end <= @shifts[later].start }
  }

pub fn Rota.new() -> Rota {
  claim result.shifts.is_empty()

  Rota { shifts: [] }
}

pub fn Rota.add(edit self, shift: Shift) {
  claim succeeds == every other in old @shifts { are_apart(other, shift) }
  claim if fails {
    identical(self, old self)
  } else {
    is_permutation(@shifts, old @shifts + [shift])
  }

  if @shifts.first_where(other => not are_apart(other, shift)) is some(other) {
    fail Overlap { line: other.line }
  }

  place = @shifts.find_where(other => other.start >= shift.end) else @shifts.size
  @shifts.insert(place, shift)
}

pub spec fn Rota.pays(self, minute: Int) -> Bool {
  any shift in @shifts { shift.pays(minute) }
}

// Whether from..to is within the shift at this index, and clear of its break.
pub spec fn is_stretch(rota: Rota, index: Int, from: Minute, to: Minute) -> Bool {
  shift = rota.shifts.get(index) else return false
  (shift.start <= from <= to <= shift.break_start) or (shift.break_end <= from <= to <= shift.end)
}

pub fn Rota.paid_between(self, from: Minute, to: Minute) -> Int {
  @shifts.sum(shift => shift.paid_between(from, to))
}

// A rota's `paid_between` goes up by one for each minute that any of the shifts pays. That's only
// the count toward weekly overtime on a chart with no daily threshold.
pub proof fn counts_each_minute_once(rota: Rota, from: Minute, to: Minute, next: Minute) {
  claim rota.paid_between(from, from) == 0
  claim if from <= to and next == to + 1 {
    is_paid = any shift in rota.shifts { shift.pays(to) }
    rota.paid_between(from, next) == rota.paid_between(from, to) + (if is_paid { 1 } else { 0 })
  }
}

pub fn Rota.paid_minutes(self) -> Int { @shifts.sum(shift => shift.paid_minutes()) }

pub fn Rota.keeping(self, is_kept: pure fn(Shift) -> Bool) -> Rota {
  Rota { shifts: @shifts.filter(is_kept) }
}
