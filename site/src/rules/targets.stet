// How much a day asks for, such as 20 pages.
import unicode

// It's exact, so 0.7 and 0.1 make 0.8.
pub type Quantity = Decimal(2)

// A target, or what's been logged on a day. A day with nothing logged has no Amount.
pub type Amount = Quantity where 0 < it <= 1_000_000

pub type Unit = Text where 1 <= it.char_count() <= 20 and unicode.trim(it) == it

pub data Target { amount: Amount, unit: Unit }

// Reads "1500.25", "1,500.25" or "0,8". It's none for a sign, or for a third decimal place even if
// that's a 0, since "1.000" may be meant as a thousand.
pub fn read_number(typed: Str) -> Quantity? {
  text = unicode.trim(typed)
  (whole, fraction) = text.cut(if text.has('.') or is_grouped(text) { '.' } else { ',' })
  digits = if is_grouped(whole) { whole.replace(",", "") } else { whole }
  decimals = fraction else ""
  if decimals.size > 2 or not (digits + decimals).bytes.all(it => it.is_digit()) { return none }
  Quantity.read("{digits}.{decimals}")
}

pub fn read_amount(typed: Str) -> Amount? { Amount.of(try read_number(typed)) }

fn is_grouped(text: Str) -> Bool {
  text.replace(",", "").to_int() is some(number) and number.with_commas() == text
}
