// Pins the very bytes that nights are saved as, and the samples that they play.

import codec
import sha256
import ./helpers/pond { Pond }
import ./helpers/recording { frog, frog_hz }
import ./helpers/sounds { filter, white_noise }
import ./settings { Settings }

fn digest_of(bytes: [u8]) -> Text { codec.hex(sha256.sha256(bytes)) }

type Noise = buzz | filtered_wind | toad_outlasting_rain | thunderclap | hiss_after_zeros

// The frog calls while the background is still changing, and again once it has settled.
fn frog_in(noise: Noise) -> Pond {
  var pond = Pond.new(48_000, 20s)
  match noise {
    :buzz => pond.add_buzz(0s, 50.0, 300.0)
    :filtered_wind => {
      var wind = white_noise(pond.at(15s), 2)
      filter(edit wind, :low, 400.0, pond.sample_rate)
      filter(edit wind, :high, 100.0, pond.sample_rate)
      pond.add_noise(5s, wind, 500.0)
      pond.add_noise(5s, white_noise(wind.size, 3), 100.0)
    }
    :toad_outlasting_rain => {
      pond.set_hiss(0s, 5s, 3000.0)
      pond.add_hum(4s, 14s, 1650.0, 5000.0)
    }
    :thunderclap => pond.set_hiss(4s, 7s, 5000.0)
    :hiss_after_zeros => pond.set_hiss(0s, 1s, 0.0)
  }

  for start in [if noise is :hiss_after_zeros { 2.8s } else { 6.8s }, 16s] {
    pond.add_call(start, frog_hz, 1000.0)
  }

  pond
}

// These digests pin how the recorder hears. Only take them again when that's meant to change.
test "a frog in each kind of noise is saved as the pinned bytes" {
  (noise, digest) = each(
    (Noise.buzz, "1aa92fb78fa9e6a7fbb6d5b1a26c9b36011688cbf25ccb3bd377ebdee1e1c1a5"),
    (Noise.filtered_wind, "2e1ba2d2bb7b5c3e0cc222c82a4bf856f2e38f218acec28732f3480bf7225087"),
    (
      Noise.toad_outlasting_rain,
      "e46c3215fadff49d75c18a475a4a3255a84a87dbe0bddb9c497f51838af5fcf9",
    ),
    (Noise.thunderclap, "78b97bcc50adde0fe01b7b74669c0b7ca59d26f911c4acbf2ae5cd0773dd498a"),
    (Noise.hiss_after_zeros, "782ab4f0ad70ce304a4be18c84b7829ae1362c23be17c24369873a4d7c43b110"),
  )

  pond = frog_in(noise)
  night = pond.record(pond.settings(targets: [frog], length: 1h))
  expect night.patches().any(each => each.targets == ["frog"])
  expect digest_of(night.to_bytes()) == digest
}
