// Sums of money, which are exact to the cent.

pub type Money = Decimal(2)

// Pay for an hour. The limit keeps the arithmetic on a week's pay far from overflow.
pub type Wage = Money where 0 < it <= 100_000

// For example, "$1,234.50".
pub fn money_text(amount: Money) -> Text {
  cents = amount.units.abs()
  "{if amount < 0 { "−" } else { "" }}${(cents / 100).with_commas()}.{(cents % 100).zero_pad(2)}"
}

// For example, "+$12.00" or "−$0.05".
pub fn change_text(amount: Money) -> Text {
  if amount > 0 { "+{money_text(amount)}" } else { money_text(amount) }
}

expect [money_text(1234.5), money_text(0), money_text(-0.05)] == ["$1,234.50", "$0.00", "−$0.05"]
expect [change_text(12), change_text(0), change_text(-12)] == ["+$12.00", "$0.00", "−$12.00"]
