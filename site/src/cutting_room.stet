// What goes in each part of a cutting room, before the close and after it.
import ../../share/brief { Brief }
import ../../share/changes { Change }
import ../../share/cut { Clip }
import ../../src/records { Record }
import ./bin { Bin }
import ./clip_list { ClipList, FixedClipList }
import ./holding { HoldArea, thumb_hold }
import ./preview { Preview }
import ./readouts { RuleChecks, ScoreAndTime }
import ./record_line { RecordLine }
import ./room_layout { RoomLayout }
import ./undo_history { UndoButtons, undo_history }

// `children` go at the end of the toolbar, and `advice` above the cut.
pub view CuttingRoom(
  brief: Brief,
  clips: List<Clip>,
  record: Record?,
  hold: thumb_hold,
  on.edit: Change,
  children: view(),
  advice: view() = view() {},
) {
  live history = undo_history(clips, on.edit: on.edit(value))
  live shown = hold.with_trim(clips)

  // An edit ends any hold, or it wouldn't be shown.
  fn make(change: Change) {
    @history.make(change)
    hold.end()
  }

  <RoomLayout is_closed={false} on.keydown={@history.hear_shortcut(event)}>
    view toolbar() {
      <RecordLine record={record}/>
      <ScoreAndTime brief={brief} clips={@shown}/>
      <RuleChecks brief={brief} clips={@shown}/>
      <UndoButtons history={@history}/>
    }
    view extras() { children() }
    view footage() {
      <Bin brief={brief} clips={clips} on.edit={make(value)}/>
    }
    view sequence() {
      advice()
      <HoldArea hold={hold}>
        <ClipList
          brief={brief}
          clips={clips}
          shown={@shown}
          on.edit={make(value)}
          on.preview={hold.preview(clips, value)}
        />
      </HoldArea>
    }
    view viewer() { <Preview brief={brief} clips={@shown}/> }
  </RoomLayout>
}

// The room after the close, which has no way to report an edit.
pub view ClosedRoom(brief: Brief, clips: List<Clip>, children: view(), advice: view()) {
  <RoomLayout is_closed={true}>
    view toolbar() { <ScoreAndTime brief={brief} clips={clips}/> }
    view extras() { children() }
    view sequence() {
      advice()
      <FixedClipList brief={brief} clips={clips}/>
    }
    view viewer() { <Preview brief={brief} clips={clips}/> }
  </RoomLayout>
}
