import ./samples { homes_of }

fn fits(needs: Needs, sizes: Str = "72,2") -> Bool {
  needs.are_met_by(homes_of(["2026-01-01,Acme,A1,,300,12 Lovely Street Bath,,{sizes}"])[0])
}

test "a home that's exactly at a limit fits" {
  expect fits(Needs { max_price: 300, min_area: amounts.read_area("72"), min_bedrooms: 2 })
  expect not fits(Needs { max_price: 299.99 })
  expect not fits(Needs { min_area: amounts.read_area(each("72.1", "800 sq ft")) })
  expect not fits(Needs { min_bedrooms: 3 })
}

test "a size that isn't stated doesn't rule a home out" {
  expect fits(Needs { min_area: amounts.read_area("500"), min_bedrooms: 9 }, sizes: ",")
}

test "a place is matched by whole words" {
  expect fits(Needs { places: ["Ely", each("BATH", "Lovely St.")] })
  expect not fits(Needs { places: ["Ely", "Lovely Road"] })
}

test "needs are summed up in a line" {
  expect Needs {}.summary() == "any home"
  expect Needs { max_price: 350_000, min_bedrooms: 2, places: ["Ely", "Bath"] }.summary()
    == "up to 350,000 · 2+ beds · in Ely or Bath"
}

fn is_in(place: Str, written: Str) -> Bool {
  Needs { places: [place] }.are_met_by(homes_of(["2026-01-01,Acme,A1,,300,{written}"])[0])
}

test "a street in High Wycombe isn't High Street" {
  expect not is_in("High Street", "5 Oak Street; High Wycombe")
}

test "a postcode is found with or without its space" {
  expect is_in(each("N1 2AB", "n12ab", "N1"), "5 Oak Street; {each("N1 2AB", "N12AB")}")
  expect not is_in("N12", "5 Oak Street; N12AB")
}

test "a place picks out just the homes in that street or town" {
  streets = ["High Street", "High Road", "New Road", "York Street"]
  towns = ["High Wycombe", "New York", "St Albans"]
  (street, town) = (each(streets), each(towns))
  written = "5 {street}; {each("", "Flat 4; ", "Old Quarter; ")}{town}"
  for wanted_town in towns {
    expect is_in(wanted_town, written) == (wanted_town == town)
    for wanted in streets {
      expect is_in(wanted, written) == (wanted == street)
      for both in ["{wanted}, {wanted_town}", "{wanted} {wanted_town}"] {
        expect is_in(both, written) == (wanted == street and wanted_town == town)
      }
    }
  }
}
