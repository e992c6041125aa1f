// The five premiums, and which of them are paid when a minute earns several.
import json { Json }
import ./numbers { short_text }

pub table Premium | label: Str {
  night           | "Night"
  weekend         | "Weekend"
  holiday         | "Holiday"
  overtime        | "Overtime"
  overtime_2      | "Overtime 2"
}

// These have a rate on every chart, and pairs of their own. Overtime 2 goes by Overtime's pairs.
pub type MainPremium = Premium where it != :overtime_2

pub const main_premiums: List<MainPremium> = [:night, :weekend, :holiday, :overtime]

pub table Pair     | first: Premium | second: Premium {
  night_weekend    | :night         | :weekend
  night_holiday    | :night         | :holiday
  weekend_holiday  | :weekend       | :holiday
  night_overtime   | :night         | :overtime
  weekend_overtime | :weekend       | :overtime
  holiday_overtime | :holiday       | :overtime
}

pub fn Pair.label(self) -> Text { "{@first.label} & {@second.label}" }

// A percentage of the hourly wage.
pub type Percent = Decimal(2)
pub type Rate = Percent where 0 <= it <= 1000

// A set of premiums.
pub data Premiums {
  night: Bool = false,
  weekend: Bool = false,
  holiday: Bool = false,
  overtime: Bool = false,
  overtime_2: Bool = false,
}

// All 32 sets, beginning with those that have the earliest premiums. Overtime 2 is in the second
// half.
pub const every_set: List<Premiums> = List.filled_by(32, n => Premiums {
  night: n & 8 == 0,
  weekend: n & 4 == 0,
  holiday: n & 2 == 0,
  overtime: n & 1 == 0,
  overtime_2: n >= 16,
})

claim every set: Premiums { every_set.has(set) }

pub fn Premiums.has(self, premium: Premium) -> Bool {
  claim result == [@night, @weekend, @holiday, @overtime, @overtime_2][Int(premium)]

  match premium {
    :night => @night
    :weekend => @weekend
    :holiday => @holiday
    :overtime => @overtime
    :overtime_2 => @overtime_2
  }
}

pub fn Premiums.plus(self, premium: Premium) -> Premiums {
  claim every other: Premium { result.has(other) == (other == premium or @has(other)) }

  match premium {
    :night => Premiums { ..self, night: true }
    :weekend => Premiums { ..self, weekend: true }
    :holiday => Premiums { ..self, holiday: true }
    :overtime => Premiums { ..self, overtime: true }
    :overtime_2 => Premiums { ..self, overtime_2: true }
  }
}

pub fn Premiums.list(self) -> List<Premium> { Premium.all.filter(premium => @has(premium)) }

// What each premium is worth, and whether each pair competes or adds together. The arrays are in
// the order of the tables above.
pub data Terms { rates: [Rate; 4], is_competing: [Bool; 6], overtime_2_rate: Rate? = none }

// Saved plans keep the name that the field had at first.
pub Terms is Json { overtime_2_rate as "second_rate" }

pub fn Terms.rate(self, premium: Premium) -> Rate {
  if premium == :overtime_2 { @overtime_2_rate else 0 } else { @rates[Int(premium)] }
}

pub fn Terms.competes(self, pair: Pair) -> Bool { @is_competing[Int(pair)] }

pub fn Terms.are_rivals(self, a: Premium, b: Premium) -> Bool {
  claim every pair: Pair {
    if (a, b) == (pair.first, pair.second) or (b, a) == (pair.first, pair.second) {
      result == @competes(pair)
    }
  }

  claim if a == b { not result }

  // Overtime 2 has Overtime's rivals, and is never paid along with it.
  claim every pair: Pair {
    if pair.second == :overtime
        and ((a, b) == (pair.first, :overtime_2) or (b, a) == (pair.first, :overtime_2)) {
      result == @competes(pair)
    }
  }

  claim if (a, b) == (:overtime, :overtime_2) or (b, a) == (:overtime, :overtime_2) { result }

  pair: Pair = match (a, b) {
    (:night, :weekend) | (:weekend, :night) => :night_weekend
    (:night, :holiday) | (:holiday, :night) => :night_holiday
    (:weekend, :holiday) | (:holiday, :weekend) => :weekend_holiday
    (:night, :overtime | :overtime_2) | (:overtime | :overtime_2, :night) => :night_overtime
    (:weekend, :overtime | :overtime_2) | (:overtime | :overtime_2, :weekend) => :weekend_overtime
    (:holiday, :overtime | :overtime_2) | (:overtime | :overtime_2, :holiday) => :holiday_overtime
    (:overtime, :overtime_2) | (:overtime_2, :overtime) => return true
    else => return false
  }

  @competes(pair)
}

// "Where premiums compete, only the highest applies", in words that the code doesn't use. Nothing
// is paid that wasn't earned, no two rivals are paid, and a premium is only lost to a paid rival
// that's at least as high.
pub spec fn Terms.is_highest_only(self, earned: Premiums, paid: Premiums) -> Bool {
  every premium: Premium {
    if paid.has(premium) {
      earned.has(premium)
        and every other: Premium { not (paid.has(other) and @are_rivals(premium, other)) }
    } else if earned.has(premium) {
      any rival: Premium {
        paid.has(rival) and @are_rivals(premium, rival) and @rate(rival) >= @rate(premium)
      }
    }
  }
}

// The premiums that are paid, out of those that a minute has earned.
pub fn Terms.paid(self, earned: Premiums) -> Premiums {
  claim @is_highest_only(earned, result)

  // Equal rivals can leave a choice, which never goes against the worker.
  claim every other in every_set {
    if @is_highest_only(earned, other) { @uplift(other) <= @uplift(result) }
  }

  var best = @highest_first(earned)
  if best == earned { return best }
  for other in every_set {
    if @allows(other, earned) and @uplift(other) > @uplift(best) { best = other }
  }

  best
}

// Takes the premiums from the highest down, and skips each that competes with one already taken.
fn Terms.highest_first(self, earned: Premiums) -> Premiums {
  claim @allows(result, earned)

  var paid = Premiums {}
  ranked = Premium.all.sorted_by(premium => -@rate(premium).units)
  for place, premium in ranked {
    // Each premium so far is paid or lost to a paid rival, and none of the rest is paid yet.
    invariant every it: Premium {
      if paid.has(it) {
        earned.has(it) and ranked[..place].has(it) and not @has_rival(it, paid)
      } else if earned.has(it) and ranked[..place].has(it) {
        @has_rival(it, paid, at_least: @rate(it))
      }
    }

    prove every it in ranked[..place] { @rate(it) >= @rate(premium) }
    if earned.has(premium) and not @has_rival(premium, paid) { paid = paid.plus(premium) }
  }

  paid
}

// Whether paying these would keep the rule that only the highest of rivals applies.
fn Terms.allows(self, paid: Premiums, earned: Premiums) -> Bool {
  claim result == @is_highest_only(earned, paid)

  Premium.all.all(premium => {
    if paid.has(premium) {
      earned.has(premium) and not @has_rival(premium, paid)
    } else {
      not earned.has(premium) or @has_rival(premium, paid, at_least: @rate(premium))
    }
  })
}

fn Terms.has_rival(self, premium: Premium, paid: Premiums, at_least: Rate = 0) -> Bool {
  Premium.all.any(it => paid.has(it) and @are_rivals(premium, it) and @rate(it) >= at_least)
}

// What these premiums add to the wage together. They add up, and never compound.
pub fn Terms.uplift(self, paid: Premiums) -> Percent {
  claim 0 <= result <= 5000
  claim result <= 4000 or (paid.overtime and paid.overtime_2)

  Premium.all.sum(premium => if paid.has(premium) { @rate(premium) } else { 0 })
}

// Each premium that's paid adds exactly its own rate.
pub proof fn premiums_add_up(terms: Terms, paid: Premiums, extra: Premium) {
  claim terms.uplift(Premiums {}) == 0
  claim if not paid.has(extra) {
    terms.uplift(paid.plus(extra)).units == terms.uplift(paid).units + terms.rate(extra).units
  }
}

// Whatever the terms, competing never leaves a worker with less than the best premium they earned.
pub proof fn best_premium_is_a_floor(terms: Terms, earned: Premiums, premium: Premium) {
  claim if earned.has(premium) { terms.uplift(terms.paid(earned)) >= terms.rate(premium) }
}

// A premium that has no rival among those earned is always paid.
pub proof fn unrivaled_is_paid(terms: Terms, earned: Premiums, premium: Premium) {
  require every other: Premium { not (earned.has(other) and terms.are_rivals(premium, other)) }
  claim terms.paid(earned).has(premium) == earned.has(premium)
}

// For example, "25%" or "12.5%".
pub fn percent_text(percent: Percent) -> Text { "{short_text(percent)}%" }

// For example, "Night + Weekend".
pub fn Premiums.label(self) -> Text {
  names = @list().map(premium => Text(premium.label))
  if names.is_empty() { "Plain time" } else { names.join(" + ") }
}

// Says what's paid and what it has replaced, as in "Weekend +50%, replacing Night".
pub fn Terms.explain(self, earned: Premiums) -> Text {
  paid = @paid(earned)
  if paid == Premiums {} { return paid.label() }
  lost = earned.list().filter(premium => not paid.has(premium)).map(it => Text(it.label))
  replacing = if lost.is_empty() { "" } else { ", replacing {lost.join(" and ")}" }
  "{paid.label()} +{percent_text(@uplift(paid))}{replacing}"
}
