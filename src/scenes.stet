// Which scenes may be marked as optional.
import ./animation { Animation, Invalid, invalid_scene }
import ./document { Scene }
import ./survey { Mark, Survey }

// Fails with the first mistake in how the scenes are marked.
pub fn check(animation: Animation) {
  scenes = animation.document.optional
  if scenes.is_empty() { return }

  var names = Set<Text>()
  for scene in scenes {
    if names.has(scene.name) { fail invalid_scene(scene, "has the name of another scene") }
    if scene.end <= scene.start { fail invalid_scene(scene, "doesn't end after it starts") }
    names.add(scene.name)
  }

  by_time = scenes.sorted_by(scene => scene.start)
  for index in 1..by_time.size {
    if by_time[index].start < by_time[index - 1].end {
      fail invalid_scene(by_time[index], "overlaps scene \"{by_time[index - 1].name}\"")
    }
  }

  if scenes.sum(scene => scene.end - scene.start) == animation.frames() {
    all = scenes.map(scene => "scene \"{scene.name}\"").join(", ")
    fail Invalid { message: "no frame is left outside {all}" }
  }

  for span in Survey.of(animation).protections { check_edges(by_time, span) }
}

// If any edge is inside the span, then the first one after its start is.
fn check_edges(by_time: [Scene], span: Mark) {
  scene = by_time.get(by_time.partition_point(each => each.end <= span.start)) else return
  edge = if scene.start > span.start { scene.start } else { scene.end }
  if edge < span.end {
    passage = "protected passage \"{span.name}\" in {span.timeline} ({span.start}-{span.end})"
    fail invalid_scene(scene, "has an edge at frame {edge}, inside {passage}")
  }
}
