// Money is exact to the cent.

pub type Money = Decimal(2)

// The size of one pledge, one receipt or one part of a receipt. The ceiling is there to catch a
// slip of the hand, such as an account number that's typed as an amount.
pub type Amount = Money
  where 0.01 <= it <= 10_000_000_000, "Enter an amount from 0.01 to 10 billion."

// What has been paid or is still owed on one pledge, which may be nothing.
pub type Balance = Money where 0 <= it <= 10_000_000_000
