// A toy map of Sweden. The places are real, and their postcodes are made up.
import ../report { Area }

pub table Place | postcode: Str | county: Str            | municipality: Str | district: Str {
  katarina      | "116 00"      | "Stockholms län"       | "Stockholm"       | "Katarina"
  kungsholm     | "112 00"      | "Stockholms län"       | "Stockholm"       | "Kungsholm"
  farsta        | "123 00"      | "Stockholms län"       | "Stockholm"       | "Farsta"
  rasunda       | "169 00"      | "Stockholms län"       | "Solna"           | "Råsunda"
  boo           | "132 00"      | "Stockholms län"       | "Nacka"           | "Boo"
  gottsunda     | "756 00"      | "Uppsala län"          | "Uppsala"         | "Gottsunda"
  vaksala       | "754 00"      | "Uppsala län"          | "Uppsala"         | "Vaksala"
  boglosa       | "745 00"      | "Uppsala län"          | "Enköping"        | "Boglösa"
  lundby        | "417 00"      | "Västra Götalands län" | "Göteborg"        | "Lundby"
  orgryte       | "412 00"      | "Västra Götalands län" | "Göteborg"        | "Örgryte"
  fristad       | "513 00"      | "Västra Götalands län" | "Borås"           | "Fristad"
  limhamn       | "216 00"      | "Skåne län"            | "Malmö"           | "Limhamn"
  husie         | "212 00"      | "Skåne län"            | "Malmö"           | "Husie"
  dalby         | "247 00"      | "Skåne län"            | "Lund"            | "Dalby"
  teg           | "904 00"      | "Västerbottens län"    | "Umeå"            | "Teg"
  jukkasjarvi   | "981 00"      | "Norrbottens län"      | "Kiruna"          | "Jukkasjärvi"
}

pub fn Place.address(self, street: Str, number: Int) -> Text {
  "{street} {number}, {@postcode} {@municipality}"
}

pub fn area_of(address: Str) -> Area? {
  (_, town) = address.cut_last(',')
  postal_town = (try town).trim()
  place = try Place.all.first_where(each => postal_town == "{each.postcode} {each.municipality}")
  [place.county, place.municipality, place.district]
}

test area_of {
  "Björkvägen 3, 247 00 Lund"  => ["Skåne län", "Lund", "Dalby"]
  "Björkvägen 3, 247 00 Malmö" => none
  "Poste restante"             => none
}

test "each place's addresses lead back to it" {
  for place in Place.all {
    expect area_of(place.address("Storgatan", 1))?.last() == place.district
  }
}
