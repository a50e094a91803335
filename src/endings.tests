// Apartment numbers that end in two letters or a side of the building, as 4 NE and 2 Rear do.
import ./samples { acme, birch, maple, news_of, one_home, two_homes }

test "numbers that differ only after a space are two homes" {
  (first, second) =
    each(("4 NE", "4 SW"), ("4 AB", "4 CD"), ("4 North", "4 South"), ("2 Front", "2 Rear"))
  expect news_of([acme("Apt {first}, {maple}"), birch("Apt {second}, {maple}")]) == two_homes
  expect news_of([acme("12 Maple St, Apt {first}"), birch("12 Maple St, Apt {second}")])
    == two_homes
  sunny = "is sunny with oak floors"
  expect news_of([
    acme(description: "Apt {first} {sunny}"),
    birch(description: "Apt {second} {sunny}"),
  ]) == two_homes
}

test "one number is one home, with or without its space or its column" {
  expect news_of([acme("Apt 4NE, {maple}"), birch("Apt 4 NE, {maple}", each("", "4 NE"))])
    == one_home
  expect news_of([acme("Apt 2 Rear, {maple}"), birch(maple, "2 Rear")]) == one_home
}

test "a building's name isn't part of the number" {
  expect news_of([acme("Apt 4 North Court, {maple}"), birch("Flat 4, {maple}")]) == one_home
}
