import ./heads { Temper }
import ./listening { brightness }

test "every head brightens from its hum to its murmur to its aah, in every knit" {
  set_time_limit(120s)
  head = Head { ..heads.hatch(each(21..109), 1), temper: each(Temper.all) }
  for wool in Knit.all {
    hum = brightness(wave(head, wool, :hum).points)
    murmur = brightness(wave(head, wool, :murmur).points)
    aah = brightness(wave(head, wool, :aah).points)
    expect hum < murmur < aah

    // It's a big enough change to hear.
    expect aah > 1.15 * hum
  }
}
