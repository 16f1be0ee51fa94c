// Reads and writes the bytes that FORMAT.md describes.
import crc
import cursor { Cursor }
import ./document { Caption, Document, Ease, FrameCount, FrameRate, Keyframe, Placement, Property }
import ./document { Protection, Timeline, Track, Value }

const magic = "ANIM"
const version: u8 = 1
const checksum_size = 4

pub table Unreadable | message: Str {
  not_an_animation   | "this isn't an animation file"
  unknown_version    | "the file is in a version of the format that this program doesn't know"
  bad_checksum       | "the file is damaged or cut short: its checksum is wrong"
  truncated          | "the file ends in the middle of a timeline"
  trailing_bytes     | "the file has bytes after its last timeline"
  not_utf8           | "a name or a text isn't UTF-8"
  no_frame_rate      | "the frame rate is 0"
  no_frames          | "a timeline has no frames"
  unknown_property   | "a track has an unknown property"
  unknown_ease       | "a keyframe has an unknown ease"
}

pub fn encode(document: Document) -> List<u8> {
  var out = copy magic.bytes
  out.push(version)
  out.push(u8(document.fps))
  put_list(edit out, document.timelines, put_timeline)
  out.put_le32(crc.crc32(0, out))
  out
}

fn put_timeline(edit out: List<u8>, timeline: Timeline) {
  put_string(edit out, timeline.name)
  out.put_le16(u16(timeline.frames))
  put_list(edit out, timeline.tracks, put_track)
  put_list(edit out, timeline.clips, put_placement)
  put_list(edit out, timeline.texts, put_caption)
  put_list(edit out, timeline.protected, put_protection)
}

fn put_track(edit out: List<u8>, track: Track) {
  put_string(edit out, track.layer)
  out.push(u8(Int(track.property)))
  put_list(edit out, track.keyframes, put_keyframe)
}

fn put_keyframe(edit out: List<u8>, keyframe: Keyframe) {
  out.put_le16(u16(keyframe.frame))
  put_value(edit out, keyframe.value)
  match keyframe.ease {
    :linear => out.push(0)
    :hold => out.push(1)
    :ease_in => out.push(2)
    :ease_out => out.push(3)
    :ease_in_out => out.push(4)
    :bezier(first, second) => {
      out.push(5)
      put_value(edit out, first)
      put_value(edit out, second)
    }
  }
}

fn put_placement(edit out: List<u8>, placement: Placement) {
  put_string(edit out, placement.layer)
  put_string(edit out, placement.clip)
  out.put_le16(u16(placement.start))
}

fn put_caption(edit out: List<u8>, text: Caption) {
  put_string(edit out, text.layer)
  put_string(edit out, text.words)
  for frame in [text.start, text.end, text.minimum] { out.put_le16(u16(frame)) }
}

fn put_protection(edit out: List<u8>, passage: Protection) {
  put_string(edit out, passage.name)
  for frame in [passage.start, passage.end] { out.put_le16(u16(frame)) }
}

fn put_value(edit out: List<u8>, value: Value) { out.put_le32(u32.wrap(value.units)) }

fn put_string(edit out: List<u8>, text: Str) {
  out.put_le32(u32(text.size))
  out.extend(text)
}

fn put_list<T>(edit out: List<u8>, items: [T], put_item: fn(edit List<u8>, T)) {
  out.put_le32(u32(items.size))
  for item in items { put_item(edit out, item) }
}

pub fn decode(file: [u8]) -> Document fails Unreadable {
  var input = cursor.new(checked_body(file))
  document = read_document(edit input) catch cursor.Error(_) { fail Unreadable.truncated }
  if not input.is_at_end() { fail Unreadable.trailing_bytes }
  document
}

// Returns the bytes between the version and the checksum.
fn checked_body(file: [u8]) -> [u8] {
  if not file.starts_with(magic) { fail Unreadable.not_an_animation }

  body_start = magic.size + 1
  body_end = file.size - checksum_size
  if body_end < body_start { fail Unreadable.bad_checksum }
  if file[magic.size] != version { fail Unreadable.unknown_version }
  if file.le32(body_end) != crc.crc32(0, file[..body_end]) { fail Unreadable.bad_checksum }

  file[body_start..body_end]
}

fn read_document(edit input: Cursor) -> Document {
  fps = FrameRate.of(input.u8()) else fail Unreadable.no_frame_rate
  Document { fps, timelines: read_list(edit input, read_timeline) }
}

fn read_timeline(edit input: Cursor) -> Timeline {
  name = read_string(edit input)
  frames = FrameCount.of(input.le16()) else fail Unreadable.no_frames
  tracks = read_list(edit input, read_track)
  clips = read_list(edit input, read_placement)
  texts = read_list(edit input, read_caption)
  protected = read_list(edit input, read_protection)
  Timeline { name, frames, tracks, clips, texts, protected }
}

fn read_track(edit input: Cursor) -> Track {
  layer = read_string(edit input)
  property = Property.all.get(input.u8()) else fail Unreadable.unknown_property
  Track { layer, property, keyframes: read_list(edit input, read_keyframe) }
}

fn read_keyframe(edit input: Cursor) -> Keyframe {
  Keyframe { frame: input.le16(), value: read_value(edit input), ease: read_ease(edit input) }
}

fn read_ease(edit input: Cursor) -> Ease {
  match input.u8() {
    0 => :linear
    1 => :hold
    2 => :ease_in
    3 => :ease_out
    4 => :ease_in_out
    5 => :bezier(read_value(edit input), read_value(edit input))
    else => fail Unreadable.unknown_ease
  }
}

fn read_placement(edit input: Cursor) -> Placement {
  Placement { layer: read_string(edit input), clip: read_string(edit input), start: input.le16() }
}

fn read_caption(edit input: Cursor) -> Caption {
  layer = read_string(edit input)
  words = read_string(edit input)
  Caption { layer, words, start: input.le16(), end: input.le16(), minimum: input.le16() }
}

fn read_protection(edit input: Cursor) -> Protection {
  Protection { name: read_string(edit input), start: input.le16(), end: input.le16() }
}

fn read_value(edit input: Cursor) -> Value { Value.units(i32.wrap(input.le32())) }

fn read_string(edit input: Cursor) -> Text {
  size = input.le32()
  input.bytes(size).utf8() else fail Unreadable.not_utf8
}

// The list grows only as items are read, so a false count can't claim memory.
fn read_list<T, E>(edit input: Cursor, read_item: fn(edit Cursor) -> T fails E) -> List<T> {
  var items = List<T>()
  for _ in 0..input.le32() { items.push(read_item(edit input)) }
  items
}
