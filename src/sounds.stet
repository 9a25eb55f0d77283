// The sound classes, and how much each resembles the others. Likeness is kept as a distance, which
// is 0 for the same class, so that a stretch's cost is a plain sum.

pub const class_count = 16

// A position of the tongue is how far back it is, and how low, each from 0 to 4. A diphthong glides
// from one position to another.
pub table Vowel | from: (Int, Int) | to: (Int, Int) {
  ee            | (0, 0)           | (0, 0)  // yeast
  i             | (1, 1)           | (1, 1)  // mix
  ay            | (0, 2)           | (0, 1)  // cake
  e             | (0, 3)           | (1, 2)  // bread
  a             | (0, 4)           | (1, 4)  // batch
  o             | (3, 4)           | (3, 4)  // hot, tart
  aw            | (4, 3)           | (4, 3)  // sauce, fork
  oh            | (3, 2)           | (4, 2)  // dough
  uu            | (3, 1)           | (3, 1)  // cook
  oo            | (4, 0)           | (4, 0)  // fruit
  u             | (3, 2)           | (3, 3)  // bun
  uh            | (2, 2)           | (2, 2)  // the weak vowel that ends "pasta"
  er            | (2, 2)           | (2, 1)  // stir
  ai            | (2, 4)           | (1, 1)  // rye
  ow            | (2, 4)           | (4, 1)  // flour
  oy            | (4, 3)           | (1, 1)  // oil
}

pub type Manner = stop | hiss | nasal | flowing

// The place runs from the lips (0) to the throat (4). English has 24 consonants, so the pairs that
// puns swap most freely share a class.
pub table Consonant | manner: Manner | place: Int {
  p                 | :stop          | 0
  b                 | :stop          | 0
  t                 | :stop          | 2
  d                 | :stop          | 2
  k                 | :stop          | 3  // also g
  f                 | :hiss          | 0  // also v
  th                | :hiss          | 1
  s                 | :hiss          | 2  // also z
  sh                | :hiss          | 3  // also ch, j and zh
  h                 | :hiss          | 4
  m                 | :nasal         | 1
  n                 | :nasal         | 2  // also ng
  w                 | :flowing       | 1
  l                 | :flowing       | 2
  r                 | :flowing       | 2
  y                 | :flowing       | 3
}

// A sound is a number, so that it fits in a vector's lane. The vowels come first.
pub const sound_count = 2 * class_count
pub type Sound = u8 where it < sound_count

pub fn Vowel.sound(self) -> Sound { u8(Int(self)) }
pub fn Consonant.sound(self) -> Sound { u8(class_count + Int(self)) }
pub fn is_vowel(sound: Sound) -> Bool { sound < class_count }

pub fn named(name: Str) -> Sound? {
  if Vowel.from_name(name) is some(vowel) { return vowel.sound() }
  Consonant.from_name(name).map(consonant => consonant.sound())
}

pub fn name_of(sound: Sound) -> Text {
  if is_vowel(sound) { Vowel.all[sound].name } else { Consonant.all[sound - class_count].name }
}

// Whether two consonants run together at the start of a syllable, as in "bread" and "plum".
pub fn is_blend(first: Sound, second: Sound) -> Bool {
  require not is_vowel(first), not is_vowel(second)

  Consonant.all[first - class_count].manner is :stop | :hiss
    and Consonant.all[second - class_count].manner is :flowing
}

// A cost for each of the sixteen vowels, and for each of the sixteen consonants.
pub data Tables { vowels: [u8; class_count], consonants: [u8; class_count] }

pub fn Tables.cost(self, sound: Sound) -> u8 {
  if is_vowel(sound) { @vowels[sound] } else { @consonants[sound - class_count] }
}

fn Tables.of(vowel_cost: fn(Vowel) -> Int, consonant_cost: fn(Consonant) -> Int) -> Tables {
  var tables = Tables { vowels: [0; class_count], consonants: [0; class_count] }
  for vowel in Vowel.all { tables.vowels[Int(vowel)] = u8(vowel_cost(vowel)) }
  for consonant in Consonant.all {
    tables.consonants[Int(consonant)] = u8(consonant_cost(consonant))
  }

  tables
}

fn steps_between(a: (Int, Int), b: (Int, Int)) -> Int { (a.0 - b.0).abs() + (a.1 - b.1).abs() }

fn vowel_distance(a: Vowel, b: Vowel) -> Int {
  if a == b { return 0 }
  14 + 3 * (steps_between(a.from, b.from) + steps_between(a.to, b.to))
}

fn consonant_distance(a: Consonant, b: Consonant) -> Int {
  if a == b { return 0 }
  (if a.manner == b.manner { 16 } else { 30 }) + 3 * (a.place - b.place).abs()
}

table mixed_distance(vowel: Vowel, consonant: Consonant) -> Int {
  :er | :r => 14
  :ee | :y => 20
  :oo | :w => 20
  _   | _  => 100
}

// A sound as it's used in a trade's word. The first 32 are the sounds themselves. The rest are the
// consonants again, for when they come before the word's first vowel. A difference there costs
// less, since the word still rhymes.
pub const role_count = 3 * class_count
pub type Role = u8 where it < role_count

pub fn role_of(sound: Sound, opens_word: Bool) -> Role {
  if opens_word and not is_vowel(sound) { sound + class_count } else { sound }
}

// How far each role is from every sound that a saying can have.
pub const distances: List<Tables> = Vowel.all.map(vowel => vowel_tables(vowel))
  + Consonant.all.map(consonant => consonant_tables(consonant, 100))
  + Consonant.all.map(consonant => consonant_tables(consonant, 60))

fn vowel_tables(vowel: Vowel) -> Tables {
  Tables.of(other => vowel_distance(vowel, other), other => mixed_distance(vowel, other))
}

fn consonant_tables(consonant: Consonant, percent: Int) -> Tables {
  Tables.of(
    other => mixed_distance(other, consonant),
    other => consonant_distance(consonant, other) * percent / 100,
  )
}

// What it costs for a sound to have no partner, whether it's in the word or in the saying.
pub const gap_costs: Tables = Tables.of(
  vowel => if vowel is :uh { 24 } else { 60 },
  consonant => match consonant {
    :h | :w | :l | :r | :y => 16
    :s => 20
    else => 28
  },
)

pub const least_gap_cost: u8 = min(gap_costs.vowels.min() else 0, gap_costs.consonants.min() else 0)
