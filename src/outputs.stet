// The files that a run saves. destination.stet has to know all of their names, to guard the inputs.

import io
import system
import tasks
import ./chart
import ./cylinder { Cylinder }
import ./design { Design }
import ./destination { Destination }
import ./drawing
import ./drive { Seconds }
import ./failure { Failure }
import ./movement { Winding }
import ./report
import ./ringing { Ringing }
import ./sound { Measured }
import ./template

// Plays the box and saves every file. Returns the report.
pub fn save(folder: Destination, planned: Design, spring: Seconds) -> Text {
  winding = save_sound(folder, planned.pinned, spring, () => save_charts(folder, planned))
  summary = report.summary(planned, winding)
  folder.save_with("{folder.path}/report.txt", write => write(summary))
  summary
}

fn save_charts(folder: Destination, planned: Design) {
  song = planned.song
  pinned = planned.pinned
  face = planned.fit?.face
  folder.save_with(
    "{folder.path}/pins.csv",
    write => chart.write_csv(song, pinned, face, text => write(text)),
  )
  folder.save_with(
    "{folder.path}/pins.svg",
    write => drawing.write_svg(song, pinned, text => write(text)),
  )
  if face is some(real) {
    folder.save_with(
      "{folder.path}/template.svg",
      write => template.write_svg(song, pinned, real, text => write(text)),
    )
  }
}

// Writes sound.wav from every core, unless it's a link. Once it's all written, `afterward` runs
// while the disk catches up.
fn save_sound(
  folder: Destination,
  pinned: Cylinder,
  spring: Seconds,
  afterward: fn() fails io.Error,
) -> Winding {
  tones = Ringing(pinned, spring)
  measured = sound.measure(pinned, tones, spring)
  header = sound.header(measured.samples) catch _ {
    fail Failure { exit_code: 3, message: "the sound is too long for a WAV file: shorten --spring" }
  }

  if folder.is_special("sound.wav") {
    folder.save_with("{folder.path}/sound.wav", write => {
      write(header)
      sound.write_samples_in_order(pinned, tones, spring, measured.peak, write)
    })

    afterward()
    return measured.winding
  }

  folder.save_in_any_order(
    "sound.wav",
    file => write_sound(file, header, pinned, tones, spring, measured),
    afterward,
  )

  measured.winding
}

fn write_sound(
  file: system.OpenFile,
  header: [u8],
  pinned: Cylinder,
  tones: Ringing,
  spring: Seconds,
  measured: Measured,
) {
  // This only makes the writes quicker, and they report any lack of space themselves.
  _ = Disk.reserve(file, 0, sound.file_size(measured.samples))
  file.write_at(0, header)

  // The disk takes nearly as long as the mixing, so it's kept busy instead of left to the end.
  sound.write_samples(
    pinned,
    tones,
    spring,
    measured.peak,
    (at, bytes) => file.write_at(at, bytes),
    () => {
      file.sync()
      tasks.sleep(1ms) == :woke
    },
  )
}
