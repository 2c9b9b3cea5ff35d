// Who is shown editors' email addresses. These scenes use the sample, set by Mia.
import test_tabs { BrowserTab, css }
import server/scenarios { TestClient, becomes_true, wait }
import ./account { joined, signed_in }
import ./contests
import ./entries
import ./main { play }
import ./notes
import ./people { invited }
import ./sample { dinner, footprints, garage, phone_call, plain_cut, train, whole }
import ./scenes { hand_in, mentor, open_sample, save_work }

with scenarios, test_tabs

const sam_a = "Sam (sam.a@example.com)"
const sam_b = "Sam (sam.b@example.com)"

fn sam(mailbox: Str) -> TestClient { invited(mailbox, shown_as: "Sam").0 }

// The Sam who joins second wins, so the results aren't in the order of the accounts.
fn two_sams(mia: TestClient) -> Text {
  id = open_sample(mia)
  hand_in(sam("sam.a"), id, [footprints, phone_call, dinner, garage, train].map(whole), "Ashes")
  hand_in(sam("sam.b"), id, plain_cut(), "Blank")
  id
}

// Each cut's title, and then its editor.
fn credits(tab: BrowserTab) -> List<Text> {
  tab.texts(css("tbody td:is(:nth-child(2), :nth-child(3))"))
}

test "the mentor sees each Sam's address with the right cut, before and after the close" {
  is_closed = each(false, true)
  play(() => {
    mia = mentor("mia")
    id = two_sams(mia)
    if is_closed { mia.send(Server.contests.close(id)) }
    tab = mia.open_tab("/contests/{id}/cuts")
    expect credits(tab) == ["Blank", sam_b, "Ashes", sam_a]
    for (title, editor) in [("Ashes", sam_a), ("Blank", sam_b)] {
      tab.visit("/contests/{id}/cuts")
      tab.click(css("a.row-link", text: title))
      tab.type("Your note to {editor}", "About {title}")
      tab.click("Save note")
    }

    expect signed_in("sam.a").send(Server.notes.mine(id)).text == "About Ashes"
    expect signed_in("sam.b").send(Server.notes.mine(id)).text == "About Blank"
  })
}

test "a cut that comes in while the mentor watches gets its address, and unfinished work doesn't" {
  play(() => {
    mia = mentor("mia")
    id = open_sample(mia)
    tab = mia.open_tab("/contests/{id}/cuts")
    save_work(joined("ann"), id, plain_cut())
    hand_in(sam("sam.a"), id, plain_cut(), "Ashes")
    expect becomes_true(5s, () => credits(tab) == ["Ashes", sam_a])
    expect mia.send(Server.entries.addresses(id)).map(it => copy it.1) == ["sam.a@example.com"]
  })
}

test "no trainee, other mentor or admin is sent an address with the results" {
  play(() => {
    mia = mentor("mia")
    (id, others) = (two_sams(mia), [joined("ann"), mentor("max"), signed_in("admin")])
    for other in others { expect other.send(Server.entries.addresses(id)).is_empty() }
    mia.send(Server.contests.close(id))
    for other in others {
      tab = other.open_tab("/contests/{id}/cuts")
      expect credits(tab) == ["Blank", "Sam", "Ashes", "Sam"]
      tab.click("Ashes")
      wait(5s)
      expect tab.is_visible("Ashes") and not tab.received_text().contains("@example.com")
    }
  })
}

test "a mentor keeps the addresses as an admin, and loses them as a trainee" {
  play(() => {
    ((mia, mia_id), admin) = (invited("mia", :mentor), signed_in("admin"))
    id = two_sams(mia)
    admin.send(Server.people.set_role(mia_id, :admin))
    left_open = mia.open_tab("/contests/{id}/cuts")
    expect credits(left_open) == ["Blank", sam_b, "Ashes", sam_a]

    admin.send(Server.people.set_role(mia_id, :trainee))
    expect becomes_true(5s, () => credits(left_open) == ["Blank", "Sam", "Ashes", "Sam"])
    tab = mia.open_tab("/contests/{id}/cuts", browser: "phone")
    tab.click("Ashes")
    tab.type("Your note to Sam", "Turn it around.")
    tab.click("Save note")
    expect not tab.received_text().contains("@example.com")
  })
}
