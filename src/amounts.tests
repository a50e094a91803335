test "a price may have a currency sign, commas and cents" {
  expect read_price(each("350000", "$350,000", "350,000.00 €")) == 350_000
  expect read_price("£1,250.5") == 1250.50
}

test "a price that could be misread is refused" {
  expect read_price(each("350.000", "72,5", "350k", "POA", "", "0", "-5", "1e5", "9".repeat(30)))
    is none
}

test "areas are compared in square meters" {
  expect read_area(each("72.5", "72.5 m2", "72.5m²", "72.5 sq. m"))?.square_meters == 72.5
  in_feet = read_area("1,000 Sq Ft") else panic("that's an area")
  expect 92.9 < in_feet.square_meters < 92.91 and in_feet.written == "1,000 Sq Ft"
}

test "an area needs a size and a known unit" {
  expect read_area(each("0", "m2", "2 acres", "72,5", "9".repeat(400))) is none
}

test "cents are shown only if there are any" {
  expect money_text(350_000) == "350,000" and money_text(1250.5) == "1,250.50"
}

test "a price reads back as it's shown" (price: Price) {
  expect read_price(money_text(price)) == price
}
