// How a document plays, as FORMAT.md says. These are the terms that the claims are written in. They
// are never run, and they call nothing of the program's.
import ./document { Document, Keyframe, Timeline }

// Whether a document's parts fit together.
pub spec fn is_well_formed(document: Document) -> Bool {
  document.timelines.size > 0 and every position, timeline in document.timelines {
    find_timeline(document, timeline.name) == position
      and has_sound_contents(timeline)
      and has_sound_clips(document, timeline)
  }
}

pub spec fn has_sound_contents(timeline: Timeline) -> Bool {
  (every track in timeline.tracks {
    are_rising(track.keyframes) and every key in track.keyframes { key.frame <= timeline.frames }
  })
    and (every text in timeline.texts { text.start < text.end <= timeline.frames })
    and every span in timeline.protected { span.start < span.end <= timeline.frames }
}

pub spec fn has_sound_clips(document: Document, timeline: Timeline) -> Bool {
  every placement in timeline.clips {
    find_timeline(document, placement.clip) is some(clip)
      and clip > 0
      and placement.start + document.timelines[clip].frames <= timeline.frames
  }
}

pub spec fn are_rising(keys: [Keyframe]) -> Bool {
  keys.size > 0 and every later in 0..keys.size {
    every earlier in 0..later { keys[earlier].frame < keys[later].frame }
  }
}

pub spec fn find_timeline(document: Document, name: Str) -> Int? {
  document.timelines.find_where(timeline => timeline.name == name)
}

// Whether the timeline at `outer` places the one at `clip`.
pub spec fn places(document: Document, outer: Int, clip: Int) -> Bool {
  document.timelines.get(outer) is some(timeline)
    and any placement in timeline.clips { find_timeline(document, placement.clip) == clip }
}
