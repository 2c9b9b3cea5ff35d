// Which shots are named as responsible for each goal and each turn.
import test_tabs { css }
import server/scenarios
import ../share/cut { Clip }
import ../share/examples { clip, hall, study, the_will }
import ../share/scoring { score }
import ../share/screening { screen }
import ./main { play }
import ./rooms { Room }
import ./sample { footprints, garage, safe, terrace, train, whole }

test "each goal and each turn names the shots responsible" with scenarios, test_tabs {
  play(() => {
    room = Room([clip(examples.garage, 4, 5), clip(hall, 7, 8), clip(study, 1, 4)], the_will())
    tab = room.tab
    expect room.percents() == ["75%", "0%"] and room.figures() == "8 s, 37"
    expect tab.texts(css(".marks .because"))
      == ["Met in 3 of 4 seconds. Helped by Garage. Hurt by Hall.", "Not met."]
    tab.click("Turns")
    expect tab.texts(css(".turns button")) == ["0:01–0:03", "0:04–0:08"]
    expect tab.texts(css(".turns p"))
      == ["The driver is suspected, because of Garage.", "Nobody stands out."]
  })
}

// ## Which alibis are named
// These use the sample.

const suspect_the_driver = 0
const overlook_the_niece = 2

// Returns what a goal earns, and the shots that helped and hurt.
fn verdict(goal_position: Int, clips: [Clip]) -> (Int, List<Int>, List<Int>) {
  mark = copy scoring.marks(sample.brief(), screen(sample.brief(), clips))[goal_position]
  (mark.percent(), mark.helped.keys(), mark.hurt.keys())
}

test "an alibi doesn't help someone whom nothing accuses" {
  clips = [terrace, safe, train].map(whole)
  expect [0, 1, 2, 3].map(position => verdict(position, clips).0) == [0, 0, 100, 100]
  expect score(sample.brief(), clips) == 50
  expect verdict(overlook_the_niece, clips) == (100, [], [])
}

test "an alibi only hurts if there's a suspicion for it to spoil" {
  expect verdict(suspect_the_driver, [clip(garage, 8, 12), whole(safe), whole(train)])
    == (0, [], [])
  expect verdict(suspect_the_driver, [garage, train].map(whole)) == (58, [garage], [garage])
}

test "an alibi helps against a lead with 21 points left, and not one with 19" {
  (lead, ending) = (clip(footprints, 6, 7), [clip(terrace, 5, 5), whole(train)])
  expect verdict(overlook_the_niece, [lead, clip(safe, 1, 6)] + ending)
    == (11, [terrace], [footprints])
  expect verdict(overlook_the_niece, [lead, clip(safe, 1, 7)] + ending) == (10, [], [footprints])
}
