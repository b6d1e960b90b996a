// What a scan reports, and the figures that a cluster is sent with.
import json
import server/scenarios
import /src/main { with_server }
import ./countries { set_up_line }
import ./steps { about, call, confirm, hire, post_batch, post_calls, scan }

with scenarios

test "a scan reports an outbreak, and not a busy village or a worried farm" {
  with_server(() => {
    admin = set_up_line(with_history: ["v0", "v4", "v9"])
    expect admin.get("/clusters").status() == 409

    post_calls(admin, ["v0"], about("armyworm", 10), "2027-02-27")
    post_calls(admin, ["v4"], about("armyworm", 10) + about("blight", 90), "2027-02-27")
    spellings = ["0712345678", "+254 712 345678"]
    repeats = List.filled_by(20, n => call(spellings[n % 2], "v9", "armyworm", "2027-02-27"))
    expect post_batch(admin, repeats).status() == 201

    report = scan(admin, "2027-03-01")
    expect report.json_at("scan")
      == `{"id":1,"through":"2027-03-01","seed":1,"status":"done","calls":190,"episodes":171,"clusters":1,"rises":0}`
    expect report.json_at("items.0.villages")
      == `[{"id":"v0","name":"v0","cases":10,"calls":10,"earlier_cases":2,"earlier_calls":20,"confirmed":0,"not_found":0}]`
    expect report.text_at("items.0.since") == "2027-02-23"
    expect report.json_at("items.0.expected") == "4"
      and report.json_at("items.0.p_value") == "0.001"
    expect admin.get("/clusters?problem=armyworm").body == report.body
    expect admin.get("/clusters?problem=blight").int_at("items.size") == 0
    expect admin.get("/clusters?problem=army-worm").status() == 400
    expect admin.get("/clusters?scan=2").status() == 404
  })
}

test "a cluster is sent with all of its figures" {
  with_server(() => {
    admin = set_up_line(with_history: ["v0", "v1"])
    post_calls(admin, ["v0"], about("armyworm", 12), "2027-02-20")
    post_calls(admin, ["v1"], about("armyworm", 8) + about("blight", 2), "2027-02-27")
    cluster = json.parse(scan(admin, "2027-03-01").json_at("items.0"))

    // By hand, 12 × 14 / 32 + 10 × 10 / 30 are expected, and the score is from 20, 2, 4 and 36.
    figures = [
      ("rank", "1"),
      ("since", `"2027-02-16"`),
      ("through", `"2027-03-01"`),
      ("cases", "20"),
      ("calls", "22"),
      ("earlier_cases", "4"),
      ("earlier_calls", "40"),
      ("expected", "8.58"),
      ("score", "21.45"),
      ("latitude", "0"),
      ("longitude", "35"),
      ("radius_km", "4.45"),
      ("crops", `[{"crop":"maize","cases":20}]`),
      ("other_crop_cases", "0"),
    ]

    for (name, value) in figures { expect cluster.at(name).json() == value }
  })
}

test "a cluster lists its first 20 crops, and counts its cases on the others" {
  with_server(() => {
    admin = set_up_line()
    post_calls(admin, ["v0"], about("blight", 20), "2026-03-10")
    post_calls(admin, ["v0"], about("armyworm", 5))
    crops = List.filled_by(25, n => "crop {(n + 1).zero_pad(2)}")
    others = crops.map(crop => call("of {crop}", "v0", "armyworm", "2026-04-29", crop))
    expect post_batch(admin, others.reversed()).status() == 201

    report = scan(admin, "2026-05-01")
    listed = json.parse(report.json_at("items.0")).at("crops").items()
    expect listed.map(it => "{it.at("cases").int()} on {it.at("crop").text()}")
      == ["5 on maize"] + crops[..19].map(crop => "1 on {crop}")
    expect report.int_at("items.0.cases") == 30 and report.int_at("items.0.other_crop_cases") == 6
  })
}

test "a cluster shows the visits to its villages, which neither make nor change a cluster" {
  with_server(() => {
    admin = set_up_line(with_history: ["v0", "v9"])
    officer = hire(admin, "baraka", "officer")
    post_calls(admin, ["v0"], about("armyworm", 10), "2027-01-30")
    score = scan(admin, "2027-01-30").json_at("items.0.score")

    for day in ["2027-01-01", "2027-01-02", "2027-02-27", "2027-02-28"] {
      expect confirm(officer, "v0", "armyworm", day).status() == 201
    }

    for _ in 0..10 {
      expect confirm(officer, "v9", "armyworm", "2027-01-30").status() == 201
    }

    expect confirm(officer, "v0", "blight", "2027-01-30").status() == 201
    absent = confirm(officer, "v0", "armyworm", "2027-01-30", found: false).text_at("id")
    shown = admin.get("/clusters")
    expect shown.int_at("items.0.confirmed") == 2 and shown.int_at("items.0.not_found") == 1

    expect hire(admin, "dalia", "officer").delete("/confirmations/{absent}").status() == 403
    expect officer.get("/confirmations").text_at("items.0.id") == absent
    expect officer.delete("/confirmations/{absent}").status() == 204
    again = scan(admin, "2027-01-30")
    expect again.int_at("items.size") == 1 and again.json_at("items.0.score") == score
    expect again.int_at("items.0.not_found") == 0

    expect confirm(officer, "v10", "armyworm", "2027-01-30").status() == 400
    expect confirm(officer, "v0", "armyworm", "2027-03-02").status() == 400
  })
}
