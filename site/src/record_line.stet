// The best cut from closed contests on the same exercise, for the brief and the cutting room.
import ../../src/records { Record }

pub view RecordLine(record: Record?) {
  if record is some(best) {
    <p class="record">"Record: " <b>{best.score}</b> ", “{best.title}” by {best.editor}"</p>
  }
}
