test "an amount is read however it's usually written" {
  written = each("1250.5", "$1,250.50", " 1.250,50 €", "1 250,5", "1'250.50", "01250.50")
  expect read_amount(written) == 1250.50
}

test "thousands are told from cents" {
  expect ["1,250", "12,50", "1.250.000", "12,50,000", ".5", "7."].map(read_amount)
    == [1250, 12.50, 1_250_000, 1_250_000, 0.50, 7]
}

test "what's doubtful isn't read" {
  written = each(
    "",
    ".",
    "0",
    "-5",
    "(50)",
    "10k",
    "1.250",
    "0,125",
    "1,2,3",
    "1,25,0.00",
    "1e3",
    "99999999999",
    "é.5",
  )
  expect read_amount(written) is none
}

test "an amount reads back from its field" (amount: Amount, any_text: Text) {
  expect read_amount(as_typed(amount)) == amount
  _ = read_amount(any_text)
}

test "a space or an apostrophe before the cents doesn't make an amount a hundred times larger" {
  expect read_amount(each("12 50", "12'50", "$5 $10")) is none
}

type Digits = Int where 1 <= it <= 4

test "a mark within a whole amount is passed over only where thousands are marked" (
  before: Digits,
  after: Digits,
) {
  mark = each(" ", "\u{a0}", "\u{202f}", "'", "’", "$", "€")
  (left, right) = ("7".repeat(before), "7".repeat(after))
  is_thousands = before <= 3 and after == 3 and mark is not "$" | "€"
  expect read_amount("{left}{mark}{right}")
    == if is_thousands { read_amount("{left}{right}") } else { none }
}

test "a report's sum may be blank or zero, and a fee may have a minus sign" {
  expect ["", " ", "0", "$0.00", "1,250"].map(read_balance) == [0, 0, 0, 0, 1250]
  expect read_balance(each("-5", "$", ".", "n/a", "99999999999")) is none
  expect read_fee(each("29.30", "-29.30", "−29,30", "-$29.30", "$-29.30", "29.30-")) == 29.30
  expect read_fee(each("", "-0.00")) == 0
  expect read_fee(each("-", "--5", "5-5", "(5)", "3%", "a-5")) is none
}
