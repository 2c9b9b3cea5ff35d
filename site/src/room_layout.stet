// A cutting room's toolbar, and its panes side by side. A narrow screen shows one at a time.

table Pane | label: Str {
  footage  | "Footage"
  sequence | "Your cut"
  viewer   | "The viewer"
}

// `extras` go at the end of the toolbar. A closed room has no pane of footage to choose from.
pub view RoomLayout(
  is_closed: Bool,
  toolbar: view(),
  extras: view(),
  sequence: view(),
  viewer: view(),
  footage: view() = view() {},
  ...div,
) {
  var pane = if is_closed { Pane.sequence } else { Pane.footage }
  live choices = Pane.all.filter(choice => choice != :footage or not is_closed)

  <div class="room showing-{@pane.name}" class.closed={is_closed} ...>
    <div class="toolbar card">
      toolbar()
      <div class="row end extras">extras()</div>
    </div>
    <Switcher choices={@choices} pane={edit @pane}/>
    if not is_closed {
      <section class="pane footage" aria-label="Footage" tabindex="-1">
        <h2>"Footage"</h2>
        footage()
      </section>
    }

    // After the close nothing in this pane takes the focus, so it does, for a keyboard to scroll
    // it.
    <section class="pane sequence" aria-label="Your cut" tabindex={if is_closed { 0 } else { -1 }}>
      <h2>"Your cut"</h2>
      sequence()
    </section>
    <section class="pane viewer" aria-label="The viewer">
      <h2>"The viewer's suspicions"</h2>
      viewer()
    </section>
  </div>
}

view Switcher(choices: [Pane], edit pane: Pane) {
  <div class="segmented switcher" role="group" aria-label="Panes">
    for choice in choices {
      <button
        aria-label="Show {choice.label}"
        aria-pressed={@pane == choice}
        on.click={@pane = choice}
      >
        {choice.label}
      </button>
    }
  </div>
}
