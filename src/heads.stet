// Who the heads are. A head's character comes from the seed and its pitch, and from nothing else.
import ./seeding
import ./tune { Pitch }

// `vibrato` is in wobbles a second, and `wobble` is its depth in cents. `throat` scales the vowel's
// resonances, so a smaller head has a higher one. The nth harmonic is 1 / n^`softness` as strong.
pub table Temper | vibrato: F64 | wobble: F64 | throat: F64 | softness: F64 | breathiness: F64 {
  dreamy         | 4.6          | 12.0        | 1.0         | 0.75          | 0.006
  proud          | 5.6          | 20.0        | 0.95        | 0.55          | 0.002
  bashful        | 5.2          | 6.0         | 1.08        | 0.85          | 0.009
  giggly         | 6.5          | 16.0        | 1.14        | 0.6           | 0.004
  grumbly        | 4.2          | 8.0         | 0.87        | 0.55          | 0.003
  wheezy         | 5.0          | 10.0        | 1.03        | 0.7           | 0.016
}

// A head is nowhere near the next semitone, which is 100 cents away, at either end of its wobble.
claim every temper: Temper { temper.wobble.abs() <= 25.0 }

pub data Head {
  pitch: Pitch,
  name: Text,
  temper: Temper,
  nook: F64,  // where it curls up inside, from -1 on the far left to 1 on the far right
  breath_seconds: F64,
  seed: u64,  // its own: stream 0 is for its voice's grain and its rustle, and 1 for its breath
}

// Each run of 22 keys uses each name once, and has its own title, so no two heads share a name.
const titles: List<Text> = ["Great Old ", "", "Little ", "Wee "]

const names: List<Text> = [
  "Mabel", "Osbert", "Purl", "Fennel", "Dumpling", "Agnes", "Bobbin", "Wilbur", "Tuffet", "Maud",
  "Crumpet", "Ned", "Ottoline", "Moss", "Barnaby", "Thimble", "Gwen", "Humphrey", "Mitten", "Edna",
  "Clement", "Fleece",
]

pub fn hatch(pitch: Pitch, seed: Int) -> Head {
  var rng = seeding.rng_for_head(pitch, seed)
  key = pitch - 21
  name = names[(key + seed.floor_mod(names.size)) % names.size]
  side = if rng.chance(0.5) { -1.0 } else { 1.0 }
  Head {
    pitch,
    name: titles[key / names.size] + name,
    temper: Temper.all[rng.below(Temper.all.size)],
    nook: side * (0.1 + 0.3 * rng.float()),
    breath_seconds: 3.2 + 2.0 * rng.float(),
    seed: rng.next(),
  }
}

test "no two heads share a name" (seed: Int) {
  var seen = Set<Text>()
  for pitch in 21..109 { seen.add(hatch(pitch, seed).name) }
  expect seen.size == 88
}
