// The contest that README.md takes a newcomer through.
import test_tabs { css, open_tab }
import server/scenarios { becomes_true }
import ./account { join_by_form, sign_in_by_form }
import ./main { play }

with scenarios, test_tabs

test "the README's steps lead from an empty server to results with 52 s and 84" {
  play(() => {
    mentor = open_tab("/")
    sign_in_by_form(mentor, "admin", "a-password")
    for button in ["Load the sample", "Open contest", "Open it"] { mentor.click(button) }

    trainee = open_tab("/", browser: "private")
    join_by_form(trainee, "cy")
    trainee.click("The Harrow Sapphire")
    trainee.click("Start cutting")
    for title in ["The garage", "Dinner", "The phone call", "Footprints", "The morning train"] {
      trainee.click("Use {title}")
    }

    expect trainee.is_visible("52 s") and trainee.is_visible("84 out of 100")
    trainee.click("Hand in")
    trainee.type("Your film's title", "Blue")
    trainee.click("Hand it in")

    for button in ["Close contest", "Close it"] { mentor.click(button) }
    for tab in [mentor, trainee] {
      expect becomes_true(3s, () => tab.is_visible("Results"))
      tab.click("Results")
      expect tab.texts(css("tbody td:is(:nth-child(-n+2), :nth-child(n+6))"))
        == ["1", "Blue", "52 s", "84"]
      tab.click(css("a.row-link", text: "Blue"))
      expect tab.is_visible("Play")
    }
  })
}
