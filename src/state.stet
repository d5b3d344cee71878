// The queue's tables, and the rules that every change to them has to follow.
import server/saved_state
import server/store
import ./frames { Frame }
import ./rejection { Rejection }
import ./terms { FrameNumber, Name, ShotId, ShowLength, Span, ViewCount }

pub data Show { length: ShowLength, view_count: ViewCount }

// A part of a show that's rendered from one scene. Several shots may use the same scene.
pub data Shot { show: Name, name: Name, span: Span, scene: Name }

pub data ShotIndexes { name: store.Index<(Name, Name)>, start: store.Index<(Name, FrameNumber)> }

pub ShotIndexes is store.Indexes<ShotId, Shot> {
  fn add_keys(edit self, _id: ShotId, shot: Shot) {
    @name.add_unique((shot.show, shot.name))
    @start.add_unique((shot.show, shot.span.first))
  }
}

// A frame's number counts from the start of its show, and not of its shot.
pub type FrameKey = (ShotId, FrameNumber)

pub data State {
  shows: store.Table<Name, Show> = store.Table(),
  shots: store.Table<ShotId, Shot, store.InMemory, ShotIndexes> = store.Table(),
  frames: store.Table<FrameKey, Frame> = store.Table(),
  next_shot: ShotId = ShotId(1),
}

pub State is store.Tables

pub const database = saved_state.Database<State>.new()

pub State is saved_state.Stored {
  fn rules(_before: State, _after: State, edit _tx: saved_state.Tx) {}
}

pub fn State.show(self, name: Name) -> Show { @shows.get(name) else fail Rejection.missing }

pub fn State.find_shot(self, show: Name, name: Name) -> (ShotId, Shot)? {
  @shots.find(it => it.name, (show, name))
}

// Returns a show's shots in the order in which they play.
pub fn State.shots_of(self, show: Name) -> List<(ShotId, Shot)> {
  @shots.all_by(it => it.start).under(show).to_list()
}

// Every frame in a shot's span has a row.
pub fn State.frame(self, key: FrameKey) -> Frame {
  @frames.get(key) else panic("the frame is in one of the queue's shots")
}
