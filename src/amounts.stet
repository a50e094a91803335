// Prices and floor areas, as agents write them.
import unicode

pub type Money = Decimal(2)
pub type Price = Money where it > 0

// It's shown as it was written, and compared in square meters.
pub data Area { written: Text, square_meters: F64 }

table square_meters_in(measure: Str) -> F64? {
  "" or "m2" or "m²" or "sqm"      => 1.0
  "ft2" or "ft²" or "sqft" or "sf" => 0.09290304
  else                             => none
}

fn is_digits(text: Str) -> Bool {
  not text.is_empty() and text.bytes.all(byte => byte.is_digit())
}

// Accepts "1,250.5", but not "72,5", whose comma can't be between thousands.
fn without_commas(number: Str) -> Text? {
  (whole, fraction) = number.cut('.')
  groups = whole.split(',').list()
  if not groups.all(group => is_digits(group)) { return none }
  if not groups[1..].all(group => group.size == 3) { return none }
  if fraction is some(digits) and not is_digits(digits) { return none }
  number.replace(",", "")
}

pub fn read_price(text: Str) -> Price? {
  number = try without_commas(unicode.trim_where(text, char => char is ' ' | '$' | '£' | '€'))

  // Much of the world would read "350.000" as 350,000, so it's refused and not taken for 350.
  if number.cut('.').1 is some(fraction) and fraction.size > 2 { return none }
  Price.of(try Money.read(number))
}

pub fn read_area(text: Str) -> Area? {
  written = text.trim()
  (number, measure) =
    unicode.split_prefix_where(written, char => char.is_digit() or char is ',' | '.')
  size = try (try without_commas(number)).to_float()
  square_meters =
    size * try square_meters_in(measure.lower_ascii().replace(" ", "").replace(".", ""))
  if not (0.0 < square_meters < F64.infinity()) { return none }
  Area { written, square_meters }
}

pub fn money_text(amount: Money) -> Text { amount.text().with_commas().trim_suffix(".00") }
