test "a frame lasts until its last reference is released" {
  var frames = SharedFrames.new()
  frame = frames.add()
  frames.retain(frame)
  expect frames.references(frame) == 2 and frames.size() == 1

  frames.release(frame)
  expect frames.references(frame) == 1 and frames.size() == 1

  frames.release(frame)
  expect not frames.has(frame) and frames.size() == 0
}

test "a freed frame's id doesn't find the frame that replaces it" {
  var frames = SharedFrames.new()
  freed = frames.add()
  frames.release(freed)
  next = frames.add()
  expect frames.references(freed) == 0 and frames.references(next) == 1
}
