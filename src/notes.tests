import test_tabs { BrowserTab, css }
import server/scenarios { TestClient, becomes_true, wait }
import ../share/cut { Clip }
import ../share/examples { clip, perfect_cut, slow_cut }
import ./account { joined }
import ./contests
import ./main { play }
import ./people { invited }
import ./sample { dinner, plain_cut, tight_cut }
import ./scenes { hand_in, mentor, open_sample, opened, withdraw }

with scenarios

test "an editor reads the mentor's note, which says when it's about an earlier cut" with test_tabs {
  play(() => {
    (mia, (ann, ann_id)) = (mentor("mia"), invited("ann"))
    id = opened(mia)
    hand_in(ann, id, slow_cut())
    (office, room) =
      (mia.open_tab("/contests/{id}/cuts/{ann_id}"), ann.open_tab("/contests/{id}/cutting-room"))
    office.type("Your note to ann (ann@example.com)", "Come in later.")
    office.click("Save note")
    expect becomes_true(15s, () => room.is_visible("Come in later."))
    expect room.is_visible("mia, on your cut")

    hand_in(ann, id, perfect_cut())
    expect becomes_true(15s, () => room.is_visible("mia, on an earlier cut of yours"))
    office.type("Your note to ann (ann@example.com)", " ")
    office.click("Save note")
    expect becomes_true(15s, () => room.count(css(".mentor-note")) == 0)
  })
}

test "a note is about the cut that it was begun on, though that's replaced meanwhile"
    with test_tabs {
  play(() => {
    (mia, (ann, ann_id)) = (mentor("mia"), invited("ann"))
    id = opened(mia)
    hand_in(ann, id, slow_cut(), "Ashes")
    office = mia.open_tab("/contests/{id}/cuts/{ann_id}")
    office.type("Your note to ann (ann@example.com)", "The start drags.")
    hand_in(ann, id, perfect_cut(), "Cinders")
    expect becomes_true(15s, () => office.is_visible("Cinders"))
    wait(1s)
    office.click("Save note")
    expect ann.send(Server.notes.mine(id))
      == ShownNote { text: "The start drags.", is_outdated: true }
  })
}

// The mentor writes two notes, in three steps each. The cut is replaced before any one step, or
// after them all.
test "a note is current just if the cut hasn't changed since its writing began" with test_tabs {
  replaced_before = each(0..=6)
  play(() => {
    (mia, (ann, ann_id)) = (mentor("mia"), invited("ann"))
    id = opened(mia)
    hand_in(ann, id, slow_cut())
    office = mia.open_tab("/contests/{id}/cuts/{ann_id}")
    for step in 0..=6 {
      if step == replaced_before { hand_in(ann, id, perfect_cut()) }
      wait(5s)
      if step is 3 | 6 {
        is_outdated = step - 3 < replaced_before <= step
        expect ann.send(Server.notes.mine(id))
          == ShownNote { text: "Draft {step - 2}", is_outdated }
        expect office.has_text(css("form"), "They've changed their cut") == is_outdated
      }

      match step {
        0 | 1 | 3 | 4 => office.type("Your note to ann (ann@example.com)", "Draft {step}")
        2 | 5 => office.click("Save note")
        else => {}
      }
    }
  })
}

test "nobody else reads or writes a note, even after the close" with test_tabs {
  play(() => {
    (mia, (ann, ann_id)) = (mentor("mia"), invited("ann"))
    id = opened(mia)
    hand_in(ann, id, slow_cut())
    mia.send(Server.contests.close(id))
    _ = mia.send(Server.notes.save(id, ann_id, slow_cut(), Edit.of("", "Too slow.")))
    expect ann.open_tab("/contests/{id}/cuts").is_visible("Too slow.")

    rewrite = Server.notes.save(id, ann_id, slow_cut(), Edit.of("Too slow.", "Perfect."))
    expect ann.send(rewrite) fails e and e.kind is :forbidden
    for other in [joined("bo"), mentor("max")] {
      expect other.send(Server.notes.about(id, ann_id)) == ShownNote {}
      expect other.send(rewrite) fails e and e.kind is :forbidden
    }
  })
}

test "a note on a cut that has been withdrawn is refused" {
  play(() => {
    (mia, (ann, ann_id)) = (mentor("mia"), invited("ann"))
    id = opened(mia)
    hand_in(ann, id, slow_cut())
    withdraw(ann, id)
    expect mia.send(Server.notes.save(id, ann_id, slow_cut(), Edit.of("", "Hello?"))) fails e
      and e.message == "That cut has been withdrawn."
  })
}

test "a note outlasts the cut's withdrawal, and then says that it's about an earlier one" {
  play(() => {
    (mia, (ann, ann_id)) = (mentor("mia"), invited("ann"))
    id = opened(mia)
    hand_in(ann, id, slow_cut())
    _ = mia.send(Server.notes.save(id, ann_id, slow_cut(), Edit.of("", "Too slow.")))
    withdraw(ann, id)
    expect ann.send(Server.notes.mine(id)) == ShownNote { text: "Too slow.", is_outdated: true }
  })
}

// ## Unsaved text
// These scenes use the sample.

const note_box = "Your note to cy (cy@example.com)"

// Cy has handed in the plain cut, and `office` is Mia's tab, which shows that.
data Desk { id: Text, mia: TestClient, cy: TestClient, office: BrowserTab }

fn Desk.new() -> Desk {
  (mia, (cy, cy_id)) = (mentor("mia"), invited("cy"))
  id = open_sample(mia)
  hand_in(cy, id, plain_cut())
  Desk { id, mia, cy, office: mia.open_tab("/contests/{id}/cuts/{cy_id}") }
}

fn Desk.replace_cut(self, clips: List<Clip>) {
  hand_in(@cy, @id, clips)
  wait(3s)
}

fn Desk.save(self) {
  @office.click("Save note")
  wait(1s)
}

fn Desk.is_warning(self) -> Bool {
  @office.has_text(css("form"), "They've changed their cut since you wrote it")
}

fn Desk.as_cy_reads_it(self) -> List<Text> {
  room = @cy.open_tab("/contests/{@id}/cutting-room")
  note = room.texts(css(".mentor-note :is(small, p)"))
  room.close()
  note
}

test "a note keeps its cut through a reload or Back, and through a save with no change"
    with test_tabs {
  is_reloaded = each(true, false)
  play(() => {
    desk = Desk()
    office = desk.office
    office.type(note_box, "Lose the harmonica.")
    if not is_reloaded { office.click("Brief") }
    desk.replace_cut(tight_cut())
    if is_reloaded { office.reload() } else { office.back() }
    wait(1s)
    expect office.value(note_box) == "Lose the harmonica." and desk.is_warning()
    desk.save()
    stale: List<Text> = ["mia, on an earlier cut of yours", "Lose the harmonica."]
    expect desk.as_cy_reads_it() == stale

    office.reload()
    desk.save()
    expect desk.as_cy_reads_it() == stale
    for key in ["x", "backspace"] { office.press_in(note_box, key) }
    desk.save()
    expect desk.as_cy_reads_it() == stale
    office.type(note_box, "Much tighter.")
    desk.save()
    expect desk.as_cy_reads_it() == ["mia, on your cut", "Much tighter."]
  })
}

test "a letter that's typed and deleted doesn't tie the next note to the old cut" with test_tabs {
  play(() => {
    desk = Desk()
    for key in ["x", "backspace"] { desk.office.press_in(note_box, key) }
    desk.replace_cut(tight_cut())
    expect desk.office.value(note_box) == "" and not desk.is_warning()
    desk.office.type(note_box, "Much tighter.")
    desk.save()
    expect desk.as_cy_reads_it() == ["mia, on your cut", "Much tighter."]
  })
}

test "unsaved text keeps its cut through a closed tab, a withdrawal or a failed save"
    with test_tabs {
  mishap = each(0..3)
  play(() => {
    var desk = Desk()
    desk.office.type(note_box, "Lose the harmonica.")
    address = desk.office.address()
    match mishap {
      0 => desk.office.close()
      1 => {
        withdraw(desk.cy, desk.id)
        expect becomes_true(3s, () => desk.office.count(note_box) == 0)
        expect desk.office.screen().contains("Lose the harmonica.")
      }
      else => {
        desk.office.set_network(:offline)
        desk.save()
        wait(40s)
        desk.office.set_network(:ok)
      }
    }

    desk.replace_cut(tight_cut())
    if mishap == 0 { desk.office = desk.mia.open_tab(address) }
    expect becomes_true(15s, () => desk.is_warning())
    desk.save()
    expect desk.as_cy_reads_it() == ["mia, on an earlier cut of yours", "Lose the harmonica."]
  })
}

test "a mentor's second tab follows a note, and doesn't save over one that it hasn't shown"
    with test_tabs {
  play(() => {
    desk = Desk()
    phone = desk.mia.open_tab(desk.office.address(), browser: "phone")
    phone.type(note_box, "Too slow.")
    phone.click("Save note")
    expect becomes_true(3s, () => desk.office.value(note_box) == "Too slow.")
    desk.replace_cut(tight_cut())
    desk.office.type(note_box, "Much tighter.")
    desk.save()
    expect desk.as_cy_reads_it() == ["mia, on your cut", "Much tighter."]

    desk.office.type(note_box, "Nearly there.")
    phone.type(note_box, "Perfect.")
    phone.click("Save note")
    wait(3s)
    desk.save()
    expect desk.as_cy_reads_it() == ["mia, on your cut", "Perfect."]
    expect desk.office.value(note_box) == "Nearly there."

    // Taking the saved text starts afresh, as typing it would.
    desk.office.click("Use theirs")
    desk.replace_cut(plain_cut())
    desk.office.press_in(note_box, "!")
    desk.save()
    expect desk.as_cy_reads_it() == ["mia, on your cut", "Perfect.!"]
  })
}

test "unsaved text comes back only on its own editor's cut, and can be discarded" with test_tabs {
  play(() => {
    desk = Desk()
    office = desk.office
    hand_in(joined("bo"), desk.id, plain_cut(), "Echo")
    office.type(note_box, "Lose the harmonica.")
    office.click("Cuts so far")
    office.click("Echo")
    expect office.value("Your note to bo (bo@example.com)") == ""

    desk.replace_cut(tight_cut())
    office.click("Cuts so far")
    office.click("Untitled")
    reminder = "You typed this earlier, and it hasn't been saved."
    expect office.value(note_box) == "Lose the harmonica."
    expect office.screen().contains(reminder) and desk.is_warning()
    office.click("Discard")
    expect office.value(note_box) == ""
    expect not office.screen().contains(reminder) and not desk.is_warning()

    office.type(note_box, "Much tighter.")
    desk.save()
    expect desk.as_cy_reads_it() == ["mia, on your cut", "Much tighter."]
  })
}

test "an unsaved note is erased from the device at a sign-out" with test_tabs {
  play(() => {
    office = Desk().office
    address = office.address()
    office.type(note_box, "Lose the harmonica.")
    office.click("Sign out")
    office.type("Email", "mia@example.com")
    office.type("Password", "a-password")
    office.press("enter")
    wait(1s)
    office.visit(address)
    expect office.value(note_box) == "" and not office.screen().contains("Lose the harmonica.")
  })
}

type Deed = type_letter | delete_letter | empty | save | replace_cut | reload | go_and_come_back
type Deeds = List<Deed> where it.size <= 16

// Mia only ever types one letter, so a text is told by its length. `cut` counts Cy's hand-ins.
data Wording { length: Int = 0, cut: Int = 0 }

// Does each deed, and then compares the box, the warning and Cy's note with what they should be.
fn act_out(deeds: [Deed]) {
  play(() => {
    desk = Desk()
    office = desk.office
    var cut = 0, saved = Wording {}, typed = Wording {}

    for deed in deeds {
      match deed {
        :type_letter | :delete_letter => {
          if typed.length == 0 or typed.length == saved.length { typed.cut = cut }
          office.press_in(note_box, "end")
          office.press(if deed == :type_letter { "x" } else { "backspace" })
          typed.length = max(typed.length + if deed == :type_letter { 1 } else { -1 }, 0)
        }
        :empty => {
          office.type(note_box, "")
          typed.length = 0
        }
        :save => {
          desk.save()
          if typed.length != saved.length { saved = typed }
        }
        :replace_cut => {
          cut += 1
          var clips = plain_cut()
          clips[1] = clip(dinner, 1 + cut % 5, 12 - cut / 5)
          desk.replace_cut(clips)
        }
        :reload => office.reload()
        :go_and_come_back => {
          office.click("Brief")
          office.back()
        }
      }

      wait(1s)
      about = if typed.length == saved.length { saved.cut } else { typed.cut }
      expect office.value(note_box) == "x".repeat(typed.length)
      expect desk.is_warning() == (typed.length > 0 and about != cut)
      expect desk.cy.send(Server.notes.mine(desk.id)) == ShownNote {
        text: "x".repeat(saved.length),
        is_outdated: saved.length > 0 and saved.cut != cut,
      }
    }
  })
}

test "whatever the mentor does, a note is about the cut on which its unsaved text was begun" (
  deeds: Deeds,
) with test_tabs {
  set_time_limit(5m)
  act_out(deeds + [:type_letter, :save])
}

test "a note is begun afresh from the saved text or an empty box, and not by a reload"
    with test_tabs {
  set_time_limit(2m)
  act_out([
    :type_letter, :replace_cut, :reload, :type_letter, :save, :save, :type_letter, :replace_cut,
    :delete_letter, :type_letter, :go_and_come_back, :save, :replace_cut, :empty, :type_letter,
    :save,
  ])
}
