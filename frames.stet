// The host frames that merged pages point at, each with its reference count.
import idmap { Id, IdMap }

// A frame with no pages can't be represented, so it has to be freed.
pub type Frame { references: Int } where references >= 1

// Once a frame is freed, its id never finds another.
pub type FrameId = Id<Frame>

pub type SharedFrames { by_id: IdMap<Frame> = IdMap.new() }

internal fn SharedFrames.new() -> SharedFrames {
  claim result.size() == 0
  claim every frame: FrameId { not result.has(frame) }

  SharedFrames {}
}

pub fn SharedFrames.size(self) -> Size {
  claim result == @ids().size

  @by_id.size()
}

// Lists each frame once.
pub spec fn SharedFrames.ids(self) -> [FrameId] {
  claim result.all_distinct(frame => frame)
  claim every frame: FrameId { result.has(frame) == @has(frame) }

  @by_id.ids()
}

pub fn SharedFrames.has(self, frame: FrameId) -> Bool { @by_id.has(frame) }

// Returns 0 for a frame that has been freed.
pub fn SharedFrames.references(self, frame: FrameId) -> Int {
  claim result >= 0 and (result > 0) == @has(frame)

  @by_id.get(frame)?.references else 0
}

// Adds a frame that has one reference.
internal fn SharedFrames.add(edit self) -> FrameId {
  claim not (old self).has(result)
  claim every id: FrameId {
    @references(id) == (old self).references(id) + Int(id == result)
  }

  claim @size() == (old self).size() + 1

  @by_id.add(Frame { references: 1 })
}

internal fn SharedFrames.retain(edit self, frame: FrameId) {
  require @has(frame) and @references(frame) < Int.max_value()
  claim every id: FrameId {
    @references(id) == (old self).references(id) + Int(id == frame)
  }

  claim @size() == (old self).size()

  @by_id.at(frame).references += 1
}

// Drops a reference, and frees the frame if that was its last.
internal fn SharedFrames.release(edit self, frame: FrameId) {
  require @has(frame)
  claim every id: FrameId {
    @references(id) == (old self).references(id) - Int(id == frame)
  }

  claim @size() == (old self).size() - Int(not @has(frame))

  if @references(frame) == 1 { _ = @by_id.remove(frame) } else { @by_id.at(frame).references -= 1 }
}
