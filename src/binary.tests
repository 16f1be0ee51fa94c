import codec
import ./samples { place, protect, scene, slide, text }

const sample = Document {
  fps: 25,
  timelines: [
    Timeline {
      name: "a",
      frames: 300,
      tracks: [slide([(2, -0.001)], :bezier(1, 0.002), "b")],
      clips: [place("c", 3)],
      texts: [text("é", 4, 5, 6)],
      protected: [protect("p", 7, 8)],
    },
  ],
}

const with_scenes = Document { ..sample, optional: [scene("s", 9, 258), scene("t", 0, 1)] }

// Returns a document's file after a change, with a checksum that matches it.
fn altered(change: fn(edit List<u8>), document: Document = sample) -> List<u8> {
  var file = encode(document)
  file.truncate(file.size - 4)
  change(edit file)
  file.put_le32(crc.crc32(0, file))
  file
}

test "the bytes are laid out as FORMAT.md says" {
  expected = [
    "414e494d 01 19 01000000",
    "01000000 61 2c01",
    "01000000 01000000 62 00 01000000 0200 ffffffff 05 e8030000 02000000",
    "01000000 01000000 63 01000000 63 0300",
    "01000000 04000000 74657874 02000000 c3a9 0400 0500 0600",
    "01000000 01000000 70 0700 0800",
    "2de6ff50",
  ]
  expect codec.hex(encode(sample)) == expected.join("").replace(" ", "")
}

test "scenes come after the timelines, in version 2" {
  scenes = "02000000 01000000 73 0900 0201 01000000 74 0000 0100".replace(" ", "")
  expect encode(with_scenes) == altered(file => {
    file[4] = 2
    file.append(codec.from_hex(scenes) else panic("not hex"))
  })
}

test "a file in version 2 has to end with its scenes" {
  expect decode(altered(file => file[4] = 2)) fails Unreadable.bad_scenes
  expect decode(altered(file => file.push(0), with_scenes)) fails Unreadable.bad_scenes
  expect decode(altered(file => file[4] = 1, with_scenes)) fails Unreadable.trailing_bytes
  expect decode(altered(file => {
    file[4] = 2
    file.put_le32(0)
  })) fails Unreadable.no_scenes
}

test "any document reads back as it was written" (document: Document) {
  expect decode(encode(document)) == document
}

test "a changed bit or a missing end is noticed" {
  var file = encode(sample)
  at = each(5..file.size)
  expect decode(file[..at]) fails Unreadable.bad_checksum
  file[at] ^= 16
  expect decode(file) fails Unreadable.bad_checksum
}

test "each mistake in a file has its own reason" {
  expect decode(each("", "GIF89a")) fails Unreadable.not_an_animation
  expect decode(altered(file => file[4] = 3)) fails Unreadable.unknown_version
  expect decode(altered(file => file[5] = 0)) fails Unreadable.no_frame_rate
  expect decode(altered(file => file[9] = 255)) fails Unreadable.truncated
  expect decode(altered(file => file[14] = 255)) fails Unreadable.not_utf8
  expect decode(altered(file => {
    file[15] = 0
    file[16] = 0
  })) fails Unreadable.no_frames

  expect decode(altered(file => file[26] = 5)) fails Unreadable.unknown_property
  expect decode(altered(file => file[37] = 6)) fails Unreadable.unknown_ease
  expect decode(altered(file => file.push(0))) fails Unreadable.trailing_bytes
}

test "a file that's accepted is written back the same" (position: u16, byte: u8) {
  file = altered(body => body[Int(position) % body.size] = byte, each(sample, with_scenes))
  document = decode(file) catch _ { return }
  expect encode(document) == file
}
