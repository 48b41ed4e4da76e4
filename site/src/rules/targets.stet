// How much a day asks for, such as 20 pages.
import unicode

// It's exact, so 0.7 and 0.1 make 0.8.
pub type Quantity = Decimal(2)

// A target, or what's been logged on a day. A day with nothing logged has no Amount.
pub type Amount = Quantity where 0 < it <= 1_000_000

pub type Unit = Text where 1 <= it.char_count() <= 20 and unicode.trim(it) == it

pub data Target { amount: Amount, unit: Unit }
