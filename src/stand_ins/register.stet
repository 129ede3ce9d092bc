// A stand-in for the population register, which makes up moves.
import cli
import io
import json
import random { Rng }
import tasks
import ../report { Report }
import ./places { Place }

pub data Options {
  count: Size = 1000,       // how many reports to print
  seed: Int = 0,            // the same seed gives the same reports
  interval: Duration = 0s,  // the pause after each report
}

pub Options is cli.Cli { interval as "--interval DURATION" }

const streets: List<Text> = ["Storgatan", "Björkvägen", "Skolgatan", "Ängsvägen", "Kyrkogatan"]

pub fn run(options: Options) {
  var rng = random.new(options.seed), household = List<Report>()
  for printed in 0..options.count {
    if household.is_empty() {
      household = make_household(edit rng, first_person: printed + 1)
    }

    io.write_stdout("{json.encode(household.remove(0))}\n")
    if options.interval > 0s { _ = tasks.sleep(options.interval) }
  }
}

// Most who move are young adults, and most stay in their county.
fn make_household(edit rng: Rng, first_person: Size) -> List<Report> {
  from = Place.all[rng.below(Place.all.size)]
  is_local = rng.chance(0.7)
  choices = Place.all.filter(place => not is_local or place.county == from.county)
  origin = make_address(edit rng, from)
  to = choices[rng.below(choices.size)]
  destination = if rng.chance(0.01) { "Poste restante" } else { make_address(edit rng, to) }

  adult_age = if rng.chance(0.7) { rng.between(18, 39) } else { rng.between(40, 95) }
  var ages: List<Int> = [adult_age]
  if rng.chance(0.4) { ages.push(adult_age + rng.below(6)) }
  if 25 <= adult_age <= 50 and rng.chance(0.3) { ages.push(rng.below(8)) }
  List.filled_by(ages.size, at => Report {
    person: first_person + at,
    age: ages[at],
    origin,
    destination,
  })
}

fn make_address(edit rng: Rng, place: Place) -> Text {
  street = streets[rng.below(streets.size)]
  place.address(street, rng.between(1, 99))
}
