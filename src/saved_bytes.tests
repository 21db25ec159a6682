// Pins the very bytes that nights are saved as. There are two kinds of test here.
//
// A digest of a new recording pins how today's recorder hears. Take it again only when the hearing
// is meant to change.
//
// A night in hex was saved by an earlier version. Old nights have to go on playing, so never save
// one again, or change what it's expected to list and play, to make its test pass.

import codec
import sha256
import ./night { Night }
import ./pond_helpers { Pond, frog_beside_a_long_call, frog_calls_at }
import ./recording_helpers { frog, frog_hz, the_only }
import ./settings { Settings }
import ./sound_helpers { add_call, error_between, filter, hiss, loudness, rate, white_noise }
import ./targets { Target }

fn digest_of(bytes: [u8]) -> Text { codec.hex(sha256.sha256(bytes)) }

fn from_hex(lines: Str) -> List<u8> {
  codec.from_hex(lines.replace("\n", "")) else panic("it's written in hex")
}

test "a frog beside a long call is saved as the pinned bytes, with no targets" {
  (sample_rate, digest) = each(
    (48_000, "46be7db11063972ef38ae0b1199493623dea77c26b2d2abc750b0cc03c3277e2"),
    (16_000, "a83f5c5879c9666c37f025a18b4798d3f612f62ce4572dbe60feacb011913f4d"),
  )

  pond = frog_beside_a_long_call(sample_rate)
  night = pond.record(pond.settings())
  expect digest_of(night.to_bytes()) == digest
  expect night.targets() == [] and night.hours().map(hour => hour.matches) == [[]]
  expect night.patches().map(each => each.targets) == [[]]
}

test "a lone frog is saved as the pinned bytes, with no notes" {
  (has_target, digest) = each(
    (true, "a9b485769fac8038e3538cebb49092b5ad87e995fd3165c38f0f8e6555dcc908"),
    (false, "185993f7b2c5661fb4fe4b098da2a36ae9eb3ed66f80d91debe466b1e13fa4f6"),
  )

  pond = frog_calls_at([3s], 16_000, 6s)
  targets: List<Target> = if has_target { [frog] } else { [] }
  start = Moment.from_seconds(1_809_205_200)
  night = pond.record(Settings { ..pond.settings(targets: targets), start })
  expect digest_of(night.to_bytes()) == digest and night.notes() == []
}

type Noise = buzz | filtered_wind | toad_outlasting_rain | thunderclap | hiss_after_zeros

// The frog calls while the background is still changing, and again once it has settled.
fn frog_in(noise: Noise) -> Pond {
  var pond = Pond.new(48_000, 20s)
  match noise {
    :buzz => pond.add_buzz(0s, 50.0, 300.0)
    :filtered_wind => {
      var wind = white_noise(pond.at(15s), 2)
      filter(edit wind, :low, 400.0, pond.sample_rate)
      filter(edit wind, :high, 100.0, pond.sample_rate)
      pond.add_noise(5s, wind, 500.0)
      pond.add_noise(5s, white_noise(wind.size, 3), 100.0)
    }
    :toad_outlasting_rain => {
      pond.set_hiss(0s, 5s, 3000.0)
      pond.add_hum(4s, 14s, 1650.0, 5000.0)
    }
    :thunderclap => pond.set_hiss(4s, 7s, 5000.0)
    :hiss_after_zeros => pond.set_hiss(0s, 1s, 0.0)
  }

  for start in [if noise is :hiss_after_zeros { 2.8s } else { 6.8s }, 16s] {
    pond.add_call(start, frog_hz, 1000.0)
  }

  pond
}

test "a frog in each kind of noise is saved as the pinned bytes" {
  (noise, digest) = each(
    (Noise.buzz, "1aa92fb78fa9e6a7fbb6d5b1a26c9b36011688cbf25ccb3bd377ebdee1e1c1a5"),
    (Noise.filtered_wind, "2e1ba2d2bb7b5c3e0cc222c82a4bf856f2e38f218acec28732f3480bf7225087"),
    (
      Noise.toad_outlasting_rain,
      "e46c3215fadff49d75c18a475a4a3255a84a87dbe0bddb9c497f51838af5fcf9",
    ),
    (Noise.thunderclap, "78b97bcc50adde0fe01b7b74669c0b7ca59d26f911c4acbf2ae5cd0773dd498a"),
    (Noise.hiss_after_zeros, "782ab4f0ad70ce304a4be18c84b7829ae1362c23be17c24369873a4d7c43b110"),
  )

  pond = frog_in(noise)
  night = pond.record(pond.settings(targets: [frog], length: 1h))
  expect night.patches().any(each => each.targets == ["frog"])
  expect digest_of(night.to_bytes()) == digest
}

// An earlier version saved this, from 3 s of hiss at 50 with the two calls below.
const old_plain_night = """
  4e435331801f75d600000000003200000096000000000000dc0500000000000000000000000000000000000040404040
  4040404040404040404040404040404040404040404040403f40404040404040404040404040403f404040404040403f
  4040404040404040404040401600000008000000050100002c2e4e00000059d7b22c2984e650f4a9e56492a5fc22b34f
  2eaf24c0b30e1ff78fd123c7a595d1f1221cc01a772ce72cc279080a0f5879a63786d274f1d500834662f076a5453654
  18483a5b12252b2365b84824380000000a000000d30100000b0d7d00000097c6b22ca113d4b82c13db7d116483225b21
  1ab55902843463662581c499a8166f08801b436e308dd3f7a1110289786949451171c1ab10588f6d65361d909c4c3acb
  171c0a8a89fc8eba664108d13846294220ac2c50800547b289c64098b2d3881481ab6d2a4619d21c77a49229a8d08c2d
  4984ac17284b53a895110a8061aeeb
  """

test "a night that an earlier version saved still sounds the same" {
  saved = from_hex(old_plain_night)
  night = Night.from_bytes(saved)
  expect night.start() == Moment.from_seconds(3598) and night.to_bytes() == saved
  expect night.patches().map(each => each.score) == [261, 467]
  expect 47.5 < loudness(night.play(0, 10_000)) < 52.5

  var clean = hiss(3 * rate, 0.0)
  add_call(edit clean[12_000..14_000], 4550.0, 200.0)
  add_call(edit clean[30_000..32_000], 1250.0, 2000.0)
  played = night.play(0, clean.size, :silence)
  for at in [12_000, 30_000] {
    expect error_between(played[at..at + 2000], clean[at..at + 2000]) < 15.0
  }
}

// The version before notes saved this, from one call of the frog in 6 s at 16,000 samples a second.
const old_night_with_a_match = """
  4e43533200944569766d0600803e000000770100000000005307000000000000000000003b3b3b3c3b3c3b3c3b3c3c3b
  3c3b3b3b3c3b3b3b3c3c3c3c3c3c3b3b3b3c3c3c3c3c3c3b3b3b3b3c3b3b3c3b3b3c3b3c3b3b3c3b3c3c3b3c3c3c3c3c
  3b3b3c3b010466726f6701000000000000005d0000001200000049660000880c0100030100001186a2288a52a2a416c9
  5fc662f2f23e764a60964acb8dcd4b2ded8711a28e79cea71402b495469b2fa3a38852a48d396f6078b11185afa12453
  328b99560c5701617c4425c4d2190f75e73dd933b080d45d752154b99f14a91dfe439e4800ecba880f57122997a4ca9b
  c94c890ae2ab6334298a9b6f26a1f7c967c0e56b6b8c4659b6743a595e09a19c0674d33b21647926f2e929f50a8743c1
  02456867ac84cc648acbd30ce7d1380900172662c8c391e16933e1c8a45e810210df53b9f98c49459cf9f09f04c3eb89
  98b6cc9b286733a1943c03d2ff443d29f124257d8eeb495f3890c8b61bf22659725127091995094cab1fe54c989d566c
  b850b389734e4e6506e9e9bc87
  """

test "a night with a match that an earlier version saved lists and plays just as it did" {
  saved = from_hex(old_night_with_a_match)
  loaded = Night.from_bytes(saved)
  expect loaded.to_bytes() == saved and loaded.hours().map(hour => hour.matches) == [[1]]
  found = the_only(loaded.patches())
  expect (found.first_sample, found.end_sample, found.score) == (47_104, 56_832, 26_185)
  expect (found.low_hz, found.high_hz) == (1000.0, 1625.0) and found.targets == ["frog"]

  var played = List<u8>()
  for sample in loaded.play(0, loaded.samples()) { played.put_le16(u16.wrap(sample)) }
  expect digest_of(played) == "386aad6dd0249521c3380bb64f0feaf505a72b2d5251057e67ef2f80c53d812d"
}
