// Reads and writes the bytes that FORMAT.md describes.
//
// Each part of the format has a spec function that gives its bytes. Its writer claims to append
// those, and its reader claims to return the same value if they come next.
import crc
import cursor { Cursor }
import ./document { Caption, Document, Ease, FrameCount, FrameRate, Keyframe, Placement, Property }
import ./document { Frame, Protection, Scene, Timeline, Track, Value }

const magic = "ANIM"
const plain_version: u8 = 1

// This adds the optional scenes, and is only for files that have some.
const scenes_version: u8 = 2
const checksum_size = 4

pub table Unreadable | message: Str {
  not_an_animation   | "this isn't an animation file"
  unknown_version    | "the file is in a version of the format that this program doesn't know"
  bad_checksum       | "the file is damaged or cut short: its checksum is wrong"
  truncated          | "the file ends in the middle of a timeline"
  trailing_bytes     | "the file has bytes after its last timeline"
  not_utf8           | "a name or a text isn't UTF-8"
  no_frame_rate      | "the frame rate is 0"
  no_frames          | "a timeline has no frames"
  unknown_property   | "a track has an unknown property"
  unknown_ease       | "a keyframe has an unknown ease"
  no_scenes          | "the file's version has optional scenes, but it lists none"
  bad_scenes         | "the list of optional scenes doesn't end where the file does"
}

// All of a file but its checksum.
spec fn contents(document: Document) -> List<u8> {
  magic.bytes + [version_of(document)] + body(document)
}

spec fn body(document: Document) -> List<u8> {
  plain = [u8(document.fps)] + list_bytes(document.timelines)
  if document.optional.is_empty() { plain } else { plain + list_bytes(document.optional) }
}

fn version_of(document: Document) -> u8 {
  if document.optional.is_empty() { plain_version } else { scenes_version }
}

// Whether `file` is this document's file.
pub spec fn holds(file: [u8], document: Document) -> Bool {
  opaque
  end = file.size - checksum_size
  end >= 0
    and fits(document.timelines)
    and fits(document.optional)
    and file[..end] == contents(document)
    and file.le32(end) == crc.crc32_of(0, file[..end])
}

pub fn encode(document: Document) -> List<u8> {
  claim holds(result, document)

  var out = copy magic.bytes
  out.push(version_of(document))
  out.push(u8(document.fps))
  put_list(edit out, document.timelines)
  if not document.optional.is_empty() { put_list(edit out, document.optional) }
  out.put_le32(crc.crc32(0, out))
  out
}

pub fn decode(file: [u8]) -> Document fails Unreadable {
  claim every document: Document {
    if holds(file, document) { succeeds and result == document }
  }

  var input = cursor.new(checked_body(file))
  var document = read_document(edit input) catch cursor.Error(_) { fail Unreadable.truncated }
  if file[magic.size] == scenes_version { document.optional = read_scenes(edit input) }
  if not input.is_at_end() { fail Unreadable.trailing_bytes }
  document
}

// Any file that's written reads back as the same document.
pub proof fn reads_back(document: Document) {
  claim if encode(document) returns file { decode(file) == document }
}

// Returns the bytes between the version and the checksum.
fn checked_body(file: [u8]) -> [u8] {
  if not file.starts_with(magic) { fail Unreadable.not_an_animation }

  body_start = magic.size + 1
  body_end = file.size - checksum_size
  if body_end < body_start { fail Unreadable.bad_checksum }
  version = file[magic.size]
  if version != plain_version and version != scenes_version { fail Unreadable.unknown_version }
  if file.le32(body_end) != crc.crc32(0, file[..body_end]) { fail Unreadable.bad_checksum }

  file[body_start..body_end]
}

fn read_document(edit input: Cursor) -> Document {
  fps = FrameRate.of(input.u8()) else fail Unreadable.no_frame_rate
  Document { fps, timelines: read_list<Timeline>(edit input) }
}

fn read_scenes(edit input: Cursor) -> List<Scene> {
  scenes = read_list<Scene>(edit input) catch cursor.Error(_) { fail Unreadable.bad_scenes }
  if scenes.is_empty() { fail Unreadable.no_scenes }
  if not input.is_at_end() { fail Unreadable.bad_scenes }
  scenes
}

// Something that the format keeps in lists.
trait Part {
  spec bytes(self) -> List<u8>

  // Whether each of its counts fits in 32 bits.
  spec fits(self) -> Bool

  put(self, edit out: List<u8>)
    claim @fits() and out == old out + @bytes()

  read(edit input: Cursor) -> Self fails Unreadable | cursor.Error
    claim every part: Self {
      if part.fits() and (old input.rest).starts_with(part.bytes()) {
        succeeds and result == part and old input.rest == part.bytes() + input.rest
      }
    }
}

Timeline is Part {
  spec fn bytes(self) -> List<u8> {
    string_bytes(@name)
      + u16_bytes(@frames)
      + list_bytes(@tracks)
      + list_bytes(@clips)
      + list_bytes(@texts)
      + list_bytes(@protected)
  }

  spec fn fits(self) -> Bool {
    is_count(@name.size) and fits(@tracks) and fits(@clips) and fits(@texts) and fits(@protected)
  }

  fn put(self, edit out: List<u8>) {
    put_string(edit out, @name)
    put_frame(edit out, @frames)
    put_list(edit out, @tracks)
    put_list(edit out, @clips)
    put_list(edit out, @texts)
    put_list(edit out, @protected)
  }

  fn read(edit input: Cursor) -> Timeline {
    name = read_string(edit input)
    frames = FrameCount.of(read_frame(edit input)) else fail Unreadable.no_frames
    tracks = read_list<Track>(edit input)
    clips = read_list<Placement>(edit input)
    texts = read_list<Caption>(edit input)
    protected = read_list<Protection>(edit input)
    Timeline { name, frames, tracks, clips, texts, protected }
  }
}

Track is Part {
  spec fn bytes(self) -> List<u8> {
    string_bytes(@layer) + [u8(Int(@property))] + list_bytes(@keyframes)
  }

  spec fn fits(self) -> Bool { is_count(@layer.size) and fits(@keyframes) }

  fn put(self, edit out: List<u8>) {
    put_string(edit out, @layer)
    out.push(u8(Int(@property)))
    put_list(edit out, @keyframes)
  }

  fn read(edit input: Cursor) -> Track {
    layer = read_string(edit input)
    property = Property.all.get(input.u8()) else fail Unreadable.unknown_property
    Track { layer, property, keyframes: read_list<Keyframe>(edit input) }
  }
}

Keyframe is Part {
  spec fn bytes(self) -> List<u8> { u16_bytes(@frame) + value_bytes(@value) + ease_bytes(@ease) }

  spec fn fits(self) -> Bool { true }

  fn put(self, edit out: List<u8>) {
    put_frame(edit out, @frame)
    put_value(edit out, @value)
    put_ease(edit out, @ease)
  }

  fn read(edit input: Cursor) -> Keyframe {
    frame = read_frame(edit input)
    Keyframe { frame, value: read_value(edit input), ease: read_ease(edit input) }
  }
}

Placement is Part {
  spec fn bytes(self) -> List<u8> {
    string_bytes(@layer) + string_bytes(@clip) + u16_bytes(@start)
  }

  spec fn fits(self) -> Bool { is_count(@layer.size) and is_count(@clip.size) }

  fn put(self, edit out: List<u8>) {
    put_string(edit out, @layer)
    put_string(edit out, @clip)
    put_frame(edit out, @start)
  }

  fn read(edit input: Cursor) -> Placement {
    layer = read_string(edit input)
    Placement { layer, clip: read_string(edit input), start: read_frame(edit input) }
  }
}

Caption is Part {
  spec fn bytes(self) -> List<u8> {
    string_bytes(@layer)
      + string_bytes(@words)
      + u16_bytes(@start)
      + u16_bytes(@end)
      + u16_bytes(@minimum)
  }

  spec fn fits(self) -> Bool { is_count(@layer.size) and is_count(@words.size) }

  fn put(self, edit out: List<u8>) {
    put_string(edit out, @layer)
    put_string(edit out, @words)
    put_frame(edit out, @start)
    put_frame(edit out, @end)
    put_frame(edit out, @minimum)
  }

  fn read(edit input: Cursor) -> Caption {
    layer = read_string(edit input)
    words = read_string(edit input)
    start = read_frame(edit input)
    Caption { layer, words, start, end: read_frame(edit input), minimum: read_frame(edit input) }
  }
}

Protection is Part {
  spec fn bytes(self) -> List<u8> { string_bytes(@name) + u16_bytes(@start) + u16_bytes(@end) }

  spec fn fits(self) -> Bool { is_count(@name.size) }

  fn put(self, edit out: List<u8>) {
    put_string(edit out, @name)
    put_frame(edit out, @start)
    put_frame(edit out, @end)
  }

  fn read(edit input: Cursor) -> Protection {
    name = read_string(edit input)
    Protection { name, start: read_frame(edit input), end: read_frame(edit input) }
  }
}

Scene is Part {
  spec fn bytes(self) -> List<u8> { string_bytes(@name) + u16_bytes(@start) + u16_bytes(@end) }

  spec fn fits(self) -> Bool { is_count(@name.size) }

  fn put(self, edit out: List<u8>) {
    put_string(edit out, @name)
    put_frame(edit out, @start)
    put_frame(edit out, @end)
  }

  fn read(edit input: Cursor) -> Scene {
    name = read_string(edit input)
    Scene { name, start: read_frame(edit input), end: read_frame(edit input) }
  }
}

spec fn list_bytes<T: Part>(items: [T]) -> List<u8> {
  u32_bytes(items.size) + items.flat_map(item => item.bytes())
}

spec fn fits<T: Part>(items: [T]) -> Bool {
  is_count(items.size) and every item in items { item.fits() }
}

fn put_list<T: Part>(edit out: List<u8>, items: [T]) {
  claim fits(items) and out == old out + list_bytes(items)

  put_u32(edit out, u32(items.size))
  for done, item in items {
    invariant out == old out + u32_bytes(items.size) + items[..done].flat_map(each => each.bytes())
    invariant every at in 0..done { items[at].fits() }

    item.put(edit out)
  }
}

// The list grows only as items are read, so a false count can't claim memory.
fn read_list<T: Part + Equal>(edit input: Cursor) -> List<T> {
  claim every items: List<T> {
    if fits(items) and (old input.rest).starts_with(list_bytes(items)) {
      succeeds and result == items and old input.rest == list_bytes(items) + input.rest
    }
  }

  count = Int(read_u32(edit input))
  var found = List<T>()
  for done in 0..count {
    invariant every items: List<T> {
      if fits(items) and (old input.rest).starts_with(list_bytes(items)) {
        count == items.size
          and found == items[..done]
          and old input.rest
            == u32_bytes(count) + items[..done].flat_map(item => item.bytes()) + input.rest
      }
    }

    found.push(T.read(edit input))
  }

  found
}

spec fn ease_bytes(ease: Ease) -> List<u8> {
  match ease {
    :linear => [0]
    :hold => [1]
    :ease_in => [2]
    :ease_out => [3]
    :ease_in_out => [4]
    :bezier(first, second) => [5] + value_bytes(first) + value_bytes(second)
  }
}

fn put_ease(edit out: List<u8>, ease: Ease) {
  claim out == old out + ease_bytes(ease)

  match ease {
    :linear => out.push(0)
    :hold => out.push(1)
    :ease_in => out.push(2)
    :ease_out => out.push(3)
    :ease_in_out => out.push(4)
    :bezier(first, second) => {
      out.push(5)
      put_value(edit out, first)
      put_value(edit out, second)
    }
  }
}

fn read_ease(edit input: Cursor) -> Ease {
  claim every ease: Ease {
    if (old input.rest).starts_with(ease_bytes(ease)) {
      succeeds and result == ease and old input.rest == ease_bytes(ease) + input.rest
    }
  }

  match input.u8() {
    0 => :linear
    1 => :hold
    2 => :ease_in
    3 => :ease_out
    4 => :ease_in_out
    5 => :bezier(read_value(edit input), read_value(edit input))
    else => fail Unreadable.unknown_ease
  }
}

spec fn string_bytes(text: Str) -> List<u8> { u32_bytes(text.size) + text.bytes }

fn put_string(edit out: List<u8>, text: Str) {
  claim is_count(text.size) and out == old out + string_bytes(text)

  put_u32(edit out, u32(text.size))
  out.extend(text)
}

fn read_string(edit input: Cursor) -> Text {
  claim every text: Text {
    if is_count(text.size) and (old input.rest).starts_with(string_bytes(text)) {
      succeeds and result == text and old input.rest == string_bytes(text) + input.rest
    }
  }

  size = read_u32(edit input)
  input.bytes(size).utf8() else fail Unreadable.not_utf8
}

spec fn value_bytes(value: Value) -> List<u8> { u32_bytes(u32.wrap(value.units)) }

fn put_value(edit out: List<u8>, value: Value) {
  claim out == old out + value_bytes(value)

  put_u32(edit out, u32.wrap(value.units))
}

fn read_value(edit input: Cursor) -> Value {
  claim every value: Value {
    if (old input.rest).starts_with(value_bytes(value)) {
      succeeds and result == value and old input.rest == value_bytes(value) + input.rest
    }
  }

  Value.units(i32.wrap(read_u32(edit input)))
}

spec fn u16_bytes(number: Int) -> List<u8> { [u8.wrap(number), u8.wrap(number >> 8)] }

fn put_frame(edit out: List<u8>, frame: Frame) {
  claim out == old out + u16_bytes(frame)

  out.put_le16(u16(frame))
}

fn read_frame(edit input: Cursor) -> Frame {
  claim every frame: Frame {
    if (old input.rest).starts_with(u16_bytes(frame)) {
      succeeds and result == frame and old input.rest == u16_bytes(frame) + input.rest
    }
  }

  input.le16()
}

spec fn is_count(size: Int) -> Bool { 0 <= size < 1 << 32 }

spec fn u32_bytes(number: Int) -> List<u8> {
  [u8.wrap(number), u8.wrap(number >> 8), u8.wrap(number >> 16), u8.wrap(number >> 24)]
}

fn put_u32(edit out: List<u8>, number: u32) {
  claim out == old out + u32_bytes(number)

  out.put_le32(number)
}

fn read_u32(edit input: Cursor) -> u32 {
  claim every number: u32 {
    if (old input.rest).starts_with(u32_bytes(number)) {
      succeeds and result == number and old input.rest == u32_bytes(number) + input.rest
    }
  }

  input.le32()
}
