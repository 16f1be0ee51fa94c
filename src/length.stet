// Lengths as people write and read them.
import ./document { FrameCount, FrameRate, max_frames }

type Seconds = Decimal(3)
type Hundredths = Decimal(2)

pub data BadLength { message: Text }

// Whether `text` asks for exactly this many frames.
pub spec fn means(text: Str, fps: Int, frames: Int) -> Bool {
  number = text.strip_suffix("s") else return text.to_int() == frames
  Seconds.read(number) is some(seconds) and seconds.units * fps == frames * 1000
}

// Reads a number of frames, such as 450, or of seconds, such as 15s or 7.5s. It's never rounded.
pub fn parse(text: Str, fps: FrameRate) -> FrameCount {
  claim if succeeds { means(text, fps, result) }
  claim every frames: FrameCount {
    if means(text, fps, frames) { succeeds }
  }

  thousandths = thousandths_of_frames(text, fps) else fail BadLength {
    message: "\"{text}\" isn't a length: write frames, as in 450, or seconds, as in 15s",
  }

  if thousandths % 1000 != 0 {
    fail BadLength { message: "{text} isn't a whole number of frames at {fps} frames a second" }
  }

  if not 1000 <= thousandths <= max_frames * 1000 {
    fail BadLength {
      message: "{text} is outside the 1 to {max_frames} frames that a file can hold",
    }
  }

  Int(thousandths / 1000)
}

fn thousandths_of_frames(text: Str, fps: FrameRate) -> i128? {
  seconds = text.strip_suffix("s") else return i128(try text.to_int()) * 1000
  i128((try Seconds.read(seconds)).units) * fps
}

pub fn describe(frames: Int, fps: FrameRate) -> Text {
  seconds = Hundredths.from_ratio(frames, fps, :half_even) else panic("a length's seconds fit")
  "{count(frames)} ({seconds.text().without_trailing_zeros()}s)"
}

// There are no thousands separators, so that the number can be given back as a length.
pub fn count(frames: Int) -> Text {
  if frames == 1 { "1 frame" } else { "{frames} frames" }
}
