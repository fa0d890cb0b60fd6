// Makes up each day's trains and tortoises from a seed.
import random { Rng }
import ./clock
import ./crossing { Plan }
import ./line { Booking }
import ./route { Heading }
import ./tortoise { Age, Visit }
import ./train { Kind }

// The week gets busier as it goes on. `spare` is the most ticks that a track stands empty between
// two trains, `expresses` is their share in percent, and `lull` is the usual ticks between one
// party of tortoises and the next.
pub table Weekday | title: Str  | spare: Int | expresses: Int | lull: Int {
  monday          | "Monday"    | 420        | 25             | 150
  tuesday         | "Tuesday"   | 370        | 30             | 135
  wednesday       | "Wednesday" | 320        | 35             | 120
  thursday        | "Thursday"  | 280        | 40             | 110
  friday          | "Friday"    | 240        | 45             | 100
}

// One day's work. The same shift always has the same trains and tortoises.
pub data Shift { seed: u64, weekday: Weekday }

// After Friday comes the Monday of a new week.
pub fn Shift.next(self) -> Shift {
  weekday = Weekday.all.get(Int(@weekday) + 1)
    else return Shift { seed: @seed +% 1, weekday: :monday }
  Shift { seed: @seed, weekday }
}

// The day ends quietly enough that a good keeper can see everyone over by nightfall.
const last_train = clock.nightfall - 120
const last_party = clock.nightfall - 520

const basking_chance = 0.12

const names: List<Text> = [
  "Agatha", "Albert", "Basil", "Bertha", "Cecil", "Clover", "Doris", "Dudley", "Edith", "Ernest",
  "Fern", "Floyd", "Gladys", "Gus", "Harriet", "Horace", "Ida", "Ivor", "Jasper", "Juniper",
  "Lionel", "Lottie", "Mabel", "Moss", "Nettie", "Norman", "Olive", "Otis", "Pebble", "Percy",
  "Rufus", "Ruth", "Sheldon", "Sybil", "Thistle", "Tobias", "Una", "Vera", "Walter", "Winnie",
]

pub fn plan(seed: u64, weekday: Weekday) -> Plan {
  var rng = random.stream(seed, Int(weekday))
  Plan {
    bookings: [
      timetable(weekday, edit rng),
      timetable(weekday, edit rng),
      timetable(weekday, edit rng),
    ],
    visits: visits(weekday, edit rng),
  }
}

// Each train has left the section before the next is to enter it, so none is late by design.
fn timetable(weekday: Weekday, edit rng: Rng) -> List<Booking> {
  var bookings = List<Booking>(), due = 2 * train.approach_ticks + rng.below(weekday.spare)
  while due <= last_train {
    kind = choose_kind(weekday, edit rng)
    bookings.push(Booking { kind, due })
    due += kind.ticks_to_leave()
      + train.approach_ticks
      + rng.between(weekday.spare / 4, weekday.spare)
  }

  bookings
}

fn choose_kind(weekday: Weekday, edit rng: Rng) -> Kind {
  if rng.below(100) < weekday.expresses {
    :express
  } else if rng.chance(0.6) {
    :local
  } else {
    :goods
  }
}

fn visits(weekday: Weekday, edit rng: Rng) -> List<Visit> {
  var roll = copy names
  rng.shuffle(edit roll)
  var all = List<Visit>(), time = 10
  while time <= last_party {
    heading = Heading.all[rng.below(Heading.all.size)]
    for _ in 0..rng.between(1, 4) {
      all.push(Visit {
        name: roll[all.size % roll.size],
        age: Age.all[rng.below(Age.all.size)],
        heading,
        time,
        basks_at: if rng.chance(basking_chance) {
          route.north_rail(rng.below(route.track_count))
        } else {
          none
        },
      })

      time += rng.between(3, 9)
    }

    time += rng.between(weekday.lull / 2, weekday.lull * 3 / 2)
  }

  all
}
