// The best cut from other contests on the same exercise, as the brief and the cutting room show it.
import ../../src/records { Record }

pub view RecordLine(record: Record?) {
  if record is some(best) {
    <p class="record">"Record: " <b>{best.score}</b> ", “{best.title}” by {best.editor}"</p>
  }
}
