import ./places { Place }
import ./samples

// A cluster of the villages from `first` to `last` on a line, where they're 4.4 km apart.
fn area(first: Int, last: Int) -> Cluster {
  Cluster {
    ..samples.cluster("armyworm", List.filled_by(last - first + 1, at => "v{first + at}")),
    center: Place { latitude: F64(first + last) * 0.02, longitude: 35.0 },
    radius_km: F64(last - first) * 2.224,
  }
}

// Clusters that were all in the last scan.
fn reported(areas: [Cluster]) -> List<Known> {
  List.filled_by(areas.size, at => Known { number: at + 1, last_scan: 9, cluster: areas[at] })
}

test "a cluster is the same when it stays, grows, shrinks or moves up to 15 km" {
  now = each(area(10, 12), area(8, 16), area(11, 11), area(12, 14), area(15, 16), area(7, 7))
  expect follow(reported([area(10, 12)]), [now]).continues == [some(0)]
}

test "a cluster that's further off is new" {
  expect follow(reported([area(10, 12)]), [area(16, 17)])
    == Succession { continues: [none], merged_into: [none] }
}

test "a cluster is the same after its village's place is corrected" {
  moved = Cluster { ..area(10, 10), center: Place { latitude: -4.0, longitude: 39.0 } }
  expect follow(reported([area(10, 10)]), [moved]).continues == [some(0)]
}

test "clusters keep their own identities when their ranks swap, or a stronger one appears nearby" {
  known = reported([area(0, 2), area(3, 5)])
  expect follow(known, [area(6, 6), area(3, 5), area(0, 2)]).continues == [none, some(1), some(0)]
}

test "in a split or a merge, the larger overlap keeps the identity" {
  expect follow(reported([area(0, 6)]), [area(0, 1), area(3, 6)]).continues == [none, some(0)]
  expect follow(reported([area(0, 1), area(3, 6)]), [area(0, 6)])
    == Succession { continues: [some(1)], merged_into: [some(0), none] }
}

test "a cluster that's swallowed merges, even if a new one is near" {
  expect follow(reported([area(0, 3), area(5, 6)]), [area(0, 6), area(8, 8)])
    == Succession { continues: [some(0), none], merged_into: [none, some(0)] }
}

test "a faded cluster comes back, but doesn't take the place of a current one" {
  known = [Known { number: 1, last_scan: 3, cluster: area(0, 3) }] + reported([area(5, 6)])
  expect follow(known, [area(2, 3)]).continues == [some(0)]
  expect follow(known, [area(0, 5)]).continues == [some(1)]
}

test "a cluster of another problem is new, even in the same villages" {
  expect follow(reported([area(0, 2)]), [Cluster { ..area(0, 2), problem: "rust" }])
    == Succession { continues: [none], merged_into: [none] }
}
