// The words for streets, buildings and apartments.
part of address

// Words are shortened and not spelled out, since "St" may be a street or a saint.
table short_form(word: Str) -> Str {
  "street" or "saint" or "str" => "st"
  "avenue" or "av"             => "ave"
  "road"                       => "rd"
  "lane"                       => "ln"
  "drive"                      => "dr"
  "boulevard"                  => "blvd"
  "court"                      => "ct"
  "place"                      => "pl"
  "square"                     => "sq"
  "terrace"                    => "ter"
  "crescent"                   => "cres"
  "gardens"                    => "gdns"
  "highway"                    => "hwy"
  "parkway"                    => "pkwy"
  "mount"                      => "mt"
  "north"                      => "n"
  "south"                      => "s"
  "east"                       => "e"
  "west"                       => "w"
  "northeast"                  => "ne"
  "northwest"                  => "nw"
  "southeast"                  => "se"
  "southwest"                  => "sw"
  "first"                      => "1st"
  "second"                     => "2nd"
  "third"                      => "3rd"
  "fourth"                     => "4th"
  "fifth"                      => "5th"
  "sixth"                      => "6th"
  "seventh"                    => "7th"
  "eighth"                     => "8th"
  "ninth"                      => "9th"
  "tenth"                      => "10th"
  else                         => word
}

// The last word of a street's name. A road's never ends a building's too, as "Court" may.
type Suffix = road | other

table suffix_of(shortened: Str) -> Suffix? {
  "st" or "ave" or "rd" or "ln" or "dr" or "blvd" or "hwy" or "pkwy" or "way" => :road
  "ct" or "pl" or "sq" or "ter" or "cres" or "gdns" or "close" or "row" or "walk" => :other
  else => none
}

fn is_road_suffix(word: Str) -> Bool { suffix_of(short_form(word)) == :road }

fn is_street_suffix(word: Str) -> Bool { suffix_of(short_form(word)) is not none }

// A road's own number may follow these, as in "Highway 12".
fn is_route_word(word: Str) -> Bool {
  is_road_suffix(word) or word is "route" | "rte" | "interstate"
}

// These show that some words are a street's. Unlike a suffix, they don't say where its name ends.
fn is_street_hint(word: Str) -> Bool {
  word is "broadway" | "grove" | "mews" | "circle" | "parade" | "quay" | "route" | "rue" | "via"
      | "calle"
    or ["strasse", "gasse", "allee", "weg", "platz", "straat"].any(end => word.ends_with(end))
}

fn is_direction(word: Str) -> Bool { word is "n" | "s" | "e" | "w" | "ne" | "nw" | "se" | "sw" }

fn is_building_kind(word: Str) -> Bool {
  word is "house" | "building" | "buildings" | "tower" | "towers" | "mansions" | "lodge" | "block"
    | "apartments"
}

fn is_apartment_marker(word: Str) -> Bool {
  word is "apartment" | "apt" | "flat" | "unit" | "suite" | "ste" | "#"
}

// These mark a number only straight before it, and never in a description.
fn is_apartment_kind(word: Str) -> Bool { word is "studio" | "condo" | "appt" | "penthouse" }

fn is_number_marker(word: Str) -> Bool { word is "no" | "nr" | "number" | "#" }

fn is_marker(word: Str) -> Bool { is_apartment_marker(word) or is_number_marker(word) }

fn is_small_word(word: Str) -> Bool {
  word is "an" | "as" | "at" | "be" | "by" | "ca" | "if" | "in" | "is" | "it" | "my" | "of" | "on"
    | "or" | "so" | "to" | "up" | "we"
}
