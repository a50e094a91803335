// The words for streets, buildings and apartments.
part of address

// Words are shortened and not spelled out, since "St" may be a street or a saint.
table short_form(word: Str) -> Str {
  "street" or "saint" or "str" => "st"
  "avenue" or "av"             => "ave"
  "road"                       => "rd"
  "lane"                       => "ln"
  "drive"                      => "dr"
  "boulevard"                  => "blvd"
  "court"                      => "ct"
  "place"                      => "pl"
  "square"                     => "sq"
  "terrace"                    => "ter"
  "crescent"                   => "cres"
  "gardens"                    => "gdns"
  "highway"                    => "hwy"
  "parkway"                    => "pkwy"
  "mount"                      => "mt"
  "north"                      => "n"
  "south"                      => "s"
  "east"                       => "e"
  "west"                       => "w"
  "northeast"                  => "ne"
  "northwest"                  => "nw"
  "southeast"                  => "se"
  "southwest"                  => "sw"
  "first"                      => "1st"
  "second"                     => "2nd"
  "third"                      => "3rd"
  "fourth"                     => "4th"
  "fifth"                      => "5th"
  "sixth"                      => "6th"
  "seventh"                    => "7th"
  "eighth"                     => "8th"
  "ninth"                      => "9th"
  "tenth"                      => "10th"
  else                         => word
}

// These end the names of streets, and never those of buildings.
fn is_road_kind(word: Str) -> Bool {
  word is "st" | "ave" | "rd" | "ln" | "dr" | "blvd" | "hwy" | "pkwy" | "way"
}

fn is_street_kind(word: Str) -> Bool {
  is_road_kind(word)
    or word is "ct" | "pl" | "sq" | "ter" | "cres" | "gdns" | "close" | "row" | "walk"
}

fn is_street_word(word: Str) -> Bool { is_street_kind(short_form(word)) }

fn is_route_kind(word: Str) -> Bool { is_road_kind(word) or word is "route" | "rte" | "interstate" }

// These show that some words are a street's, but not where its name ends.
fn hints_at_street(word: Str) -> Bool {
  word is "broadway" | "grove" | "mews" | "circle" | "parade" | "quay" | "route" | "rue" | "via"
      | "calle"
    or ["strasse", "gasse", "allee", "weg", "platz", "straat"].any(end => word.ends_with(end))
}

fn is_direction(word: Str) -> Bool { word is "n" | "s" | "e" | "w" | "ne" | "nw" | "se" | "sw" }

fn is_building_kind(word: Str) -> Bool {
  word is "house" | "building" | "buildings" | "tower" | "towers" | "mansions" | "lodge" | "block"
    | "apartments"
}

fn is_apartment_marker(word: Str) -> Bool {
  word is "apartment" | "apt" | "flat" | "unit" | "suite" | "ste" | "#"
}

// These mark a number only straight before it, and never in a description.
fn is_apartment_kind(word: Str) -> Bool { word is "studio" | "condo" | "appt" | "penthouse" }

fn is_number_marker(word: Str) -> Bool { word is "no" | "nr" | "number" | "#" }

fn is_marker(word: Str) -> Bool { is_apartment_marker(word) or is_number_marker(word) }

fn is_small_word(word: Str) -> Bool {
  word is "an" | "as" | "at" | "be" | "by" | "ca" | "if" | "in" | "is" | "it" | "my" | "of" | "on"
    | "or" | "so" | "to" | "up" | "we"
}
