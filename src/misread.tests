// Which part of an address is taken for its street and its house number.
import ./cottage { acme, birch, listed, one_home, shown, two_homes }

test "another number in the address doesn't join two streets or houses" {
  (first, second) = each(
    ("Mill Lane, Dublin 4", "Baggot Street, Dublin 4"),
    ("Mill Lane, Sydney NSW 2000", "George Street, Sydney NSW 2000"),
    ("Bahnhofstrasse 12, 9000 St. Gallen", "Marktgasse 7, 9000 St. Gallen"),
    ("2 bed flat, Mill Lane, Ely", "2 bed flat, Mill Road, Ely"),
    ("Apt 4, Floor 2, 12 Broadway, Ely", "Apt 4, Floor 2, 40 Broadway, Ely"),
    ("Flat 4, Block 2, 12 Maple Grove, Ely", "Flat 4, Block 2, 40 Maple Grove, Ely"),
    ("100 Highway 12, Apt 4, Ely", "100 Highway 14, Apt 4, Ely"),
    ("100 County Road 12, Apt 4, Ely", "100 County Road 14, Apt 4, Ely"),
    ("100 W Avenue J, Apt 4, Ely", "100 W Avenue K, Apt 4, Ely"),
  )
  expect shown([acme(first), birch(second)]) == two_homes
}

test "nor does it keep a relisting from its home" {
  (first, second) = each(
    ("Mill Lane, Dublin 4", "Mill Ln, Dublin"),
    ("2 bed flat, Mill Lane, Ely", "Mill Lane, Ely"),
    ("Apt 4, Floor 2, 12 Broadway, Ely", "12 Broadway, Apt 4, Ely"),
    ("100 Highway 12, Apt 4, Ely", "Apt 4, 100 Hwy 12, Ely"),
    ("12 Maple Road 4B, Ely", "Flat 4B, 12 Maple Rd, Ely"),
    ("Rose Court, Kastanienallee 12, Berlin", "Kastanienallee 12, Berlin"),
  )
  expect shown([acme(first), birch(second)]) == one_home
}

test "a later row may add a floor" {
  rows = [acme("12 Maple Grove, Ely"), listed("10", "A1", "250000", "Floor 2, 12 Maple Grove, Ely")]
  expect shown(rows) == ["Price cut, 250,000 -50,000, 38 days, 1 ad"]
}

test "a number before the street still tells homes apart" {
  layout = each(
    "Plot *, Mill Lane, Ely",
    "* Rose House, Mill Lane, Dublin 4",
    "B*, Mill Lane, Dublin 4",
    "B*, Highway 12, Ely",
  )
  expect shown([acme(layout.replace("*", "2")), birch(layout.replace("*", "3"))]) == two_homes
}
