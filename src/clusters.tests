import ./places { Place }
import ./state { Cluster, CropCount, Scan, Village, VillageCount }

test "a cluster that an older release saved with more than 20 crops still shows them all" {
  (day, place) = (Date { year: 2026, month: 5, day: 1 }, Place { latitude: 0.0, longitude: 35.0 })
  var state = State {}
  state.villages.put("v0", Village { name: "Kiptere", place })
  state.scans.put(1, Scan { through: day, seed: 1 })
  state.tracks.put(1, Track { first_seen: day, last_seen: day, last_sighting: (1, 1) })
  cluster = Cluster {
    problem: "armyworm",
    center: place,
    radius_km: 0.0,
    weeks: 1,
    expected: 13.89,
    score: 30.91,
    matches: 0,
    villages: [
      VillageCount { id: "v0", cases: 25, calls: 25, earlier_cases: 0, earlier_calls: 20 },
    ],
    crops: List.filled_by(25, n => CropCount { crop: "crop {n.zero_pad(2)}", cases: 1 }),
  }

  shown = view(state, (1, 1), Sighting { number: 1, cluster })
  expect shown.crops.size == 25 and shown.other_crop_cases == 0
}
