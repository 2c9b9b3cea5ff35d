// What every dialog with a form does, whichever screen it's on.
import test_tabs { BrowserTab, css }
import server/scenarios
import ../share/examples { slow_cut, the_will }
import ./main { play }
import ./rooms { Room }
import ./scenes { drafted, mentor }

with scenarios, test_tabs

// The button that opens each dialog, and one of its fields.
table Form   | opener: Str           | field: Str {
  contest    | "New contest"         | "Premise"
  story      | "Edit the story"      | "Character 2"
  assignment | "Edit the assignment" | "Longest cut (s)"
  new_shot   | "Add a shot"          | "Title"
  shot       | "Edit Hall"           | "What the camera sees"
  hand_in    | "Hand in"             | "Your film's title"
}

fn screen_with(form: Form) -> BrowserTab {
  match form {
    :contest => mentor("mia").open_tab("/")
    :story | :assignment | :new_shot | :shot => {
      mia = mentor("mia")
      mia.open_tab("/contests/{drafted(mia)}")
    }
    :hand_in => Room(slow_cut(), the_will()).tab
  }
}

test "a dialog only gives up what's been entered if it's told to" {
  form = Form.all[each(0..Form.all.size)]
  play(() => {
    tab = screen_with(form)

    // With nothing to lose, it doesn't ask.
    tab.click(form.opener)
    untouched = tab.value(form.field)
    tab.press("escape")
    expect tab.count(css("dialog")) == 0

    tab.click(form.opener)
    tab.type(form.field, "42")
    for _ in 0..2 {
      tab.press("escape")
      expect tab.is_visible("Discard what you've entered?")
      tab.press("escape")
      expect tab.value(form.field) == "42"
    }

    tab.press("escape")
    tab.click("Discard")
    expect tab.count(css("dialog")) == 0

    tab.click(form.opener)
    expect tab.value(form.field) == untouched
    tab.type(form.field, "42")
    tab.click("Cancel")
    expect tab.count(css("dialog")) == 0
  })
}

test "Escape doesn't throw away a shot that's being described" {
  play(() => {
    mia = mentor("mia")
    tab = mia.open_tab("/contests/{drafted(mia)}")
    tab.click("Add a shot")
    tab.type("What the camera sees", "Dust, and long shadows.")
    tab.press("escape")
    expect tab.is_visible("Discard what you've entered?")
    tab.click("Keep editing")
    expect tab.value("What the camera sees") == "Dust, and long shadows."
  })
}
