import keys { KeyChecks }
import tasks
import server/scenarios { move_clock }
import ./scene { arrive_between, is_refused, put_voyage, set_sail, sign_on, skipper, with_server }

with scenarios, Keys, KeyChecks = scene.fake_keys()

test "the skipper updates the range of arrival dates, and the rest is kept" {
  with_server(() => {
    expect skipper().get("/voyage").status() == 404
    expect is_refused(arrive_between("2027-03-08", "2027-03-10"), "no_voyage")

    set_sail(people: 10, latest: "2027-03-10")
    expect arrive_between("2027-03-12", "2027-03-15").status() == 200
    shown = sign_on("cookie", "cook").get("/voyage")
    expect shown.text_at("earliest_arrival") == "2027-03-12"
    expect shown.text_at("latest_arrival") == "2027-03-15" and shown.int_at("people") == 10
  })
}

test "the latest arrival is neither before the earliest, nor past, nor over a year off" {
  with_server(() => {
    set_sail(people: 10, latest: "2027-03-10")
    expect arrive_between("2027-03-11", "2027-03-10").status() == 400
    expect arrive_between("2027-02-20", "2027-02-28").status() == 400
    expect arrive_between("0000-01-01", "2027-03-10").status() == 400
    expect arrive_between("2027-03-10", "9999-12-31").status() == 400
    expect arrive_between("2027-03-10", "2028-03-01").status() == 400
    expect arrive_between("2027-03-10", "2028-02-29").status() == 200
    expect arrive_between("2027-02-20", "2027-03-01").status() == 200
  })
}

test "the day changes at midnight by the ship's clock" {
  now = time.parse("2027-03-02T02:30:00Z") else panic("that's a time")
  day = time.date(now)
  at_sea = Voyage {
    people: 1,
    drinking_ml_per_person: 1,
    earliest_arrival: day,
    latest_arrival: day,
    utc_offset_hours: -3,
  }

  expect "{at_sea.today(now)}" == "2027-03-01" and "{at_sea.today(now + 30m)}" == "2027-03-02"
  expect at_sea.days_to_go(at_sea.today(now)) == 2
}

fn shown_offset() -> Int { skipper().get("/voyage").int_at("utc_offset_hours") }

test "the ship's clock starts at UTC, and is set by any offset that's sent, but not by null" {
  with_server(() => {
    expect put_voyage(10, "2027-03-10").int_at("utc_offset_hours") == 0
    for hours in [5, 0, -4] {
      expect put_voyage(10, "2027-03-10", hours).int_at("utc_offset_hours") == hours
      expect shown_offset() == hours
    }

    with_null = skipper().get("/voyage").body.replace("-4", "null")
    expect skipper().put("/voyage", with_null).status() == 400
    for hours in [-13, 15] { expect put_voyage(10, "2027-03-10", hours).status() == 400 }
    expect shown_offset() == -4
  })
}

test "with no offset, the arrival dates are checked against the clock that the ship has" {
  with_server(() => {
    set_sail(people: 10, latest: "2027-03-10", utc_offset_hours: -4)
    move_clock(16h)  // 01:00 UTC on 2 March, and still 1 March aboard
    reply = put_voyage(10, "2027-03-01")
    expect reply.status() == 200 and reply.int_at("utc_offset_hours") == -4
    expect put_voyage(10, "2027-03-01", utc_offset_hours: 0).status() == 400
    expect shown_offset() == -4
  })
}

test "a new offset isn't undone by changes that are made at the same time and give none" {
  has_sailed = each(false, true)
  with_server(() => {
    if has_sailed {
      set_sail(people: 10, latest: "2027-03-10", utc_offset_hours: -4)
    }

    replies = simulate(only: [], () => {
      tasks.map_index(3, at => match at {
        0 => put_voyage(10, "2027-03-10", utc_offset_hours: 12)
        1 if has_sailed => arrive_between("2027-03-10", "2027-03-11")
        else => put_voyage(9, "2027-03-10")
      })
    })

    expect replies.all(reply => reply.status() == 200) and shown_offset() == 12
  })
}
