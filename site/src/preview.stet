// The cutting room's viewer, who watches the cut again at every change.
import widgets/tabs
import ../../share/brief { Brief }
import ../../share/cut { Clip }
import ../../share/scoring
import ../../share/screening { screen }
import ./chart { Chart, ceiling }
import ./projector { Monitor, Transport }
import ./verdict { Marks, Mind, Turns }

table Report | label: Str {
  goals      | "Goals"
  watch      | "Watch"
  turns      | "Turns"
}

pub view Preview(brief: Brief, clips: [Clip]) {
  live screening = screen(brief, clips)
  var playhead = 1
  var is_playing = false
  var report = Report.goals

  task show_screen {
    run while @is_playing

    @report = :watch
  }

  <div class="card stack preview">
    if @screening.beat_near(@playhead) is some(beat) {
      <Chart
        brief={brief}
        clips={clips}
        screening={@screening}
        top={ceiling(@screening)}
        now={beat.at}
        on.seek={if not @is_playing { @playhead = value }}
      />
      <Transport
        now={beat.at}
        length={@screening.beats.size}
        is_playing={edit @is_playing}
        on.seek={@playhead = value}
      />
      <tabs.Tabs
        id="report"
        aria-label="The viewer's report"
        items={Report.all}
        selected={@report}
        on.select={@report = value}
      >
        view label(tab) { {tab.label} }
      </tabs.Tabs>
      <tabs.Panel id="report" class="stack">
        match @report {
          :goals => <Marks brief={brief} marks={scoring.marks(brief, @screening)}/>
          :watch => {
            <Monitor brief={brief} screening={@screening} beat={beat}/>
            <Mind brief={brief} screening={@screening} beat={beat}/>
          }
          :turns => <Turns brief={brief} screening={@screening} on.seek={@playhead = value}/>
        }
      </tabs.Panel>
    } else {
      <p class="empty">"The viewer is waiting for the first shot."</p>
      <Marks brief={brief} marks={scoring.marks(brief, @screening)}/>
    }
  </div>
}
