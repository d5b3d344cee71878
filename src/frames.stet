// One frame, and the rules for changing it. Other modules can't write its fields.
must not panic

import server/store
import ./terms { Revision, View, ViewCount }

pub type Frame {
  pub readonly revision: Revision,
  pub readonly view_count: ViewCount,
  missing: u64,  // It has a bit for each view that hasn't been confirmed for this revision.
} where missing < u64(1) << view_count

pub Frame is store.Row, Equal

pub fn Frame.new(revision: Revision, view_count: ViewCount) -> Frame {
  claim result.revision == revision and result.view_count == view_count
  claim every view in 0..terms.max_views { result.lacks(view) == (view < view_count) }

  Frame { revision, view_count, missing: (u64(1) << view_count) - 1 }
}

// Whether the frame has such a view, and still needs it.
pub fn Frame.lacks(self, view: View) -> Bool { ((@missing >> view) & 1) == 1 }

pub fn Frame.missing_views(self) -> List<View> {
  var views = List<View>()
  for view in 0..@view_count {
    if @lacks(view) { views.push(view) }
  }

  views
}

pub fn Frame.is_ready(self) -> Bool {
  claim result == every view in 0..terms.max_views { not @lacks(view) }

  @missing == 0
}
