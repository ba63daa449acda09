// Money is exact to the cent.

pub type Money = Decimal(2)

// The size of one pledge, one receipt or one part of a receipt. The ceiling is there to catch a
// slip of the hand, such as an account number that's typed as an amount.
pub type Amount = Money
  where 0.01 <= it <= 10_000_000_000, "Enter an amount from 0.01 to 10 billion."

// What has been paid or is still owed on one pledge, which may be nothing.
pub type Balance = Money where 0 <= it <= 10_000_000_000

// What was taken out of a payout on its way.
pub type Fees = Money where 0 <= it

// Reads an amount as a person or a bank writes it, such as "$1,250" or "1.250,50 €". It returns
// none for anything doubtful, such as "1.250", "10k" or a refund's "(50)".
pub fn read_amount(written: Str) -> Amount? { Amount.of(try read_sum(written)) }

// The same, but for a sum that may be zero, as a blank is.
pub fn read_balance(written: Str) -> Balance? {
  if written.is_blank() { return 0 }
  if not has_digit(written) { return none }
  Balance.of(try read_sum(written))
}

// Some reports give a fee a minus sign, on either side of its digits, and it's the same fee.
pub fn read_fee(written: Str) -> Balance? {
  signed = written.replace("−", "-")
  (before, some(after)) = signed.cut('-') else return read_balance(written)
  if has_digit(before) == has_digit(after) { none } else { read_balance("{before}{after}") }
}

fn has_digit(text: Str) -> Bool { text.bytes.any(byte => byte.is_digit()) }

fn read_sum(written: Str) -> Money? {
  var spaced = "{written}"
  for mark in ["\u{a0}", "\u{202f}", "'", "’"] { spaced = spaced.replace(mark, " ") }

  var text = spaced.trim()
  for sign in ["$", "€", "£", "₹"] { text = text.trim_prefix(sign).trim_suffix(sign).trim() }

  // Cents have one or two digits, so a mark with three after it separates thousands.
  mark = text.bytes.find_last_where(byte => byte is '.' | ',')
  if mark is some(at) and text.size - at <= 3 {
    whole = try without_separators(text[..at], if text[at] == '.' { ',' } else { '.' })
    return from_digits(whole, text[at + 1..])
  }

  separator: u8 = if text.bytes.count(byte => byte == '.') > 1 { '.' } else { ',' }
  from_digits(try without_separators(text, separator), "")
}

// Spaces may stand in for the `usual` separator. India's groups have two digits, apart from the
// last.
fn without_separators(whole: Str, usual: u8) -> Text? {
  separator: u8 = if whole.has(' ') { ' ' } else { usual }
  groups = whole.bytes.split(separator).list()
  if groups.size > 1 {
    if not 1 <= groups[0].size <= 3 or groups[0][0] == '0' { return none }
    if groups[groups.size - 1].size != 3 or not groups[1..].all(it => 2 <= it.size <= 3) {
      return none
    }
  }

  whole.replace("{Char(separator)}", "")
}

fn from_digits(whole: Str, cents: Str) -> Money? {
  if not "{whole}{cents}".bytes.all(byte => byte.is_digit()) { return none }
  Money.read("0{whole}.{cents.pad_end(2, '0')}")
}

// An amount as it's first shown in a field.
pub fn as_typed(amount: Money) -> Text { "{amount}".trim_suffix(".00") }
