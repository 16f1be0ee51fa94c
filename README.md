# retime

Changes the length of a binary keyframe animation. SPEC.md says what it's for.
