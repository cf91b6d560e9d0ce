// What a match earns, and what the lists pay for it, once it has been moved.
import keys
import server/scenarios
import ./examples {
  cost_of, irish, june_7, list_for, pay_for, payees, referee, whole_list, with_ann,
}
import ./scene {
  approve, call_off, far, home, island, june_6, league, minor, move_fixture, near, send_ruling,
  set_fees, set_road, treasurer,
}

with scenarios
with Keys, keys.KeyChecks = scene.fake_keys()

// ## A paid match's throw-in is corrected

// The official was told days before, or else at the ground.
fn correct_throw_in(fixture_id: Int) {
  told = each(irish("12:00", "2026-06-01"), irish("14:50"))
  expect move_fixture(fixture_id, far, irish("15:30"), told).status() == 204
}

test "correcting a paid match takes nothing off another competition's list" {
  with_ann(ann => {
    paid = referee(ann, minor, far, june_6)
    expect pay_for(minor) == "80.00"
    _ = referee(ann, league, far, june_7)
    fetched = list_for(league)

    correct_throw_in(paid)
    lists = [list_for(minor), list_for(league), whole_list()]
    expect lists.map(list => payees(list)) == [[], ["Ann 80.00"], ["Ann 80.00"]]
    for list in lists { expect payees(list, "overpaid") == [] }

    expect approve(fetched).status() == 201
    for id in [league, minor] { expect cost_of(id) == "80.00 paid, 0.00 due" }
  })
}

test "correcting a paid match takes back no travel while a distance is missing" {
  with_ann(ann => {
    paid = referee(ann, league, far, june_6)
    expect pay_for(league) == "80.00"
    _ = referee(ann, league, island, june_6, "19:00")
    expect payees(whole_list()) == ["Ann 40.00"]

    correct_throw_in(paid)
    expect payees(whole_list()) == ["Ann 40.00"]

    set_road(home, island, km: 40, minutes: 45)
    set_road(far, island, km: 80, minutes: 90)
    expect payees(whole_list()) == ["Ann 80.00"]
  })
}

test "correcting a paid match takes back no travel on a queried day" {
  with_ann(ann => {
    paid = referee(ann, league, far, june_6)
    expect pay_for(league) == "80.00"
    expect send_ruling(ann, "'kind':'query','note':'Why?'", june_6).status() == 201

    correct_throw_in(paid)
    expect payees(whole_list()) == [] and payees(whole_list(), "overpaid") == []
    expect treasurer().get("/outstanding").json_at("fixtures") == "[]"

    _ = referee(ann, league, near, june_7)
    expect payees(whole_list()) == ["Ann 50.00"]
    _ = set_fees(league, referee: 30)
    expect payees(whole_list()) == ["Ann 30.00"] and approve(whole_list()).status() == 201
  })
}

// The database refuses a line that adds a fee to an appointment that has ended.
test "a corrected match's fee can rise, fall and be taken back, in runs that the database accepts" {
  with_ann(ann => {
    paid = referee(ann, minor, far, june_6)
    expect pay_for(minor) == "80.00"
    correct_throw_in(paid)
    _ = set_fees(minor, referee: 45)
    expect pay_for(minor) == "5.00"

    _ = (set_fees(minor, referee: 30), referee(ann, league, far, june_7))
    expect pay_for(league) == "65.00"

    _ = treasurer().delete("/fixtures/{paid}/report")
    expect call_off(paid, "cancel", irish("15:20")).status() == 204
    _ = referee(ann, league, far, "2026-06-08")
    expect pay_for(league) == "50.00" and cost_of(minor) == "40.00 paid, 0.00 due"
  })
}
