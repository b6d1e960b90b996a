// The stored data, and the rules that it follows. Rows are kept in memory, and each change is
// synced to a log on disk before its response is sent.
import time { Date }
import unicode
import server/saved_state { Tx }
import server/store
import ./access { Role }
import ./places { Place }
import ./soundness { is_warranted }

const slug_bytes = ascii_set_where(c => c is 'a'..='z' | '0'..='9' | '-' | '_')

// An id that a coordinator chooses. It has no capitals, so that each id has one spelling.
pub type Slug = Text
  where 1 <= it.size <= 64 and it.bytes.all(byte => slug_bytes.has(byte)),
    "must be 1 to 64 lower-case letters, digits, - or _"

pub type Name = Text
  where it.size <= 200 and not unicode.trim(it).is_empty(), "must be 1 to 200 bytes of text"

pub data Village { name: Name, place: Place }

// A scan allows for a widespread rise in a problem that's `seasonal`.
pub data Problem { name: Name, seasonal: Bool = false }

pub data Call { farm: Text, village: Text, crop: Text, problem: Text, day: Date, posted_by: Text }
pub data CallIndexes { day: store.Index<Int> }

pub CallIndexes is store.Indexes<Text, Call> {
  fn add_keys(edit self, _id: Text, call: Call) { @day.add(call.day.day_number()) }
}

// A field officer's visit. `found` is false if they looked for the problem and it wasn't there.
pub data Confirmation {
  village: Text,
  crop: Text,
  problem: Text,
  found: Bool,
  day: Date,
  posted_by: Text,
}

pub data ConfirmationIndexes { subject: store.Index<(Text, Text, Int)> }

pub ConfirmationIndexes is store.Indexes<Text, Confirmation> {
  fn add_keys(edit self, _id: Text, visit: Confirmation) {
    @subject.add((visit.problem, visit.village, visit.day.day_number()))
  }
}

// The earlier counts are for the studied weeks before the cluster's.
pub data VillageCount { id: Text, cases: Int, calls: Int, earlier_cases: Int, earlier_calls: Int }

pub data CropCount { crop: Text, cases: Int }

// A cluster as one scan found it. `villages` goes outward from the center, and `matches` is how
// many shuffles scored as much. `crops` has the 20 with the most cases, or all of them if an older
// release saved it. If it's `in_season`, its figures allow for its problem's rise.
pub data Cluster {
  problem: Text,
  center: Place,
  radius_km: F64,
  weeks: Int,
  expected: F64,
  score: F64,
  matches: Size,
  villages: List<VillageCount>,
  crops: List<CropCount>,
  in_season: Bool = false,
}

pub data Sighting { number: Int, cluster: Cluster }

pub data SightingIndexes {
  village: store.Index<(Int, Text, Text)>,
  number: store.Index<(Int, Int)>,
  newest_first: store.Index<(Int, Int)>,
}

// The first two keys are unique, so no report can be saved in which two clusters of one problem
// share a village, or two clusters have one number.
pub SightingIndexes is store.Indexes<(Int, Int), Sighting> {
  fn add_keys(edit self, key: (Int, Int), sighting: Sighting) {
    (scan, cluster) = (key.0, sighting.cluster)
    for village in cluster.villages { @village.add_unique((scan, cluster.problem, village.id)) }
    @number.add_unique((sighting.number, scan))
    @newest_first.add((-scan, key.1))
  }
}

// A cluster's life over all of the scans.
pub data Track {
  first_seen: Date,
  last_seen: Date,
  last_sighting: (Int, Int),
  merged_into: Int? = none,
}

// A cluster that has merged into another can't come back, so it's left out.
pub data TrackIndexes { last_seen: store.Index<Int> }

pub TrackIndexes is store.Indexes<Int, Track> {
  fn add_keys(edit self, _number: Int, track: Track) {
    if track.merged_into is none { @last_seen.add(track.last_seen.day_number()) }
  }
}

// A problem's rise over the last `weeks` in `risen` of the watched `squares`. `cases` and `usual`
// are totals over all of those that are watched.
pub data Rise {
  problem: Text,
  weeks: Int,
  squares: Int,
  risen: Int,
  cases: Int,
  usual: F64,
  allowed_for: Bool,
}

// `rises` is none if an older release made the scan, and so never looked for any.
pub data Summary { calls: Int, episodes: Int, clusters: Int, rises: Int? = none }
pub type Status = waiting | done(Summary) | failed

pub fn Status.word(self) -> Str {
  match self {
    :waiting => "waiting"
    :done(_) => "done"
    :failed => "failed"
  }
}

pub data Scan { through: Date, seed: Int, status: Status = :waiting }
pub data ScanIndexes { status: store.Index<Text> }

pub ScanIndexes is store.Indexes<Int, Scan> {
  fn add_keys(edit self, _number: Int, scan: Scan) { @status.add(scan.status.word()) }
}

pub type State {
  pub villages: store.Table<Text, Village> = store.Table(),
  pub problems: store.Table<Text, Problem> = store.Table(),
  pub calls: store.Table<Text, Call, store.InMemory, CallIndexes> = store.Table(),
  pub confirmations: store.Table<Text, Confirmation, store.InMemory, ConfirmationIndexes> =
    store.Table(),

  // Scans and tracks are numbered from 1, and a sighting's or a rise's key is its scan and its
  // rank.
  pub scans: store.Table<Int, Scan, store.InMemory, ScanIndexes> = store.Table(),
  pub sightings: store.Table<(Int, Int), Sighting, store.InMemory, SightingIndexes> = store.Table(),
  pub tracks: store.Table<Int, Track, store.InMemory, TrackIndexes> = store.Table(),
  pub rises: store.Table<(Int, Int), Rise> = store.Table(),
}

pub State is store.Tables

pub fn State.oldest_waiting_scan(self) -> (Int, Scan)? {
  @scans.all_with_key(it => it.status, "waiting").limit(1).to_list().first()
}

pub fn State.latest_done_scan(self) -> Int? {
  @scans.all_with_key(it => it.status, "done").reversed().limit(1).keys().first()
}

pub const database = saved_state.Database<State>.new()

pub State is saved_state.Stored {
  keeps_members = true
  keeps_jobs = true

  // This runs after every change, whichever route or job made it. If a rule is broken, nothing is
  // saved.
  fn rules(before: State, after: State, edit tx: Tx) {
    // A new table won't compile until it's listed here.
    State { villages, problems, calls, confirmations, scans, sightings, tracks, rises } = after
    is_coordinator = tx.role >= Role.coordinator.level

    // A proof doesn't know that a change has the role that its route asked for, so the rules about
    // roles are only checked.
    tx.guard_rule(
      "only a coordinator changes a village or a problem",
      villages.all_changes(before.villages, (_, _, _) => is_coordinator)
        and problems.all_changes(before.problems, (_, _, _) => is_coordinator),
    )

    tx.guard_rule(
      "only an officer confirms",
      confirmations.all_changes(before.confirmations, (_, old_visit, _) => {
        old_visit is not none or tx.role >= Role.officer.level
      }),
    )

    kept_lists = tx.keeps_rule(
      "nobody removes a village or a problem",
      villages.all_changes(before.villages, (id, _, _) => villages.has(id))
        and problems.all_changes(before.problems, (id, _, _) => problems.has(id)),
    )
    proved require kept_lists

    kept_calls = tx.keeps_rule(
      "a call names a listed village and problem, is never edited, and is withdrawn only by right",
      calls.all_changes(before.calls, (_, old_call, new_call) => match (old_call, new_call) {
        (none, some(call)) => villages.has(call.village) and problems.has(call.problem)
        (some(call), none) => access.may_withdraw(tx, call.posted_by)
        else => old_call == new_call
      }),
    )
    proved require kept_calls

    kept_confirmations = tx.keeps_rule(
      "a confirmation is never edited, and is withdrawn only by right",
      confirmations.all_changes(
        before.confirmations,
        (_, old_visit, new_visit) => match (old_visit, new_visit) {
          (none, some(_)) => true
          (some(visit), none) => access.may_withdraw(tx, visit.posted_by)
          else => old_visit == new_visit
        },
      ),
    )
    proved require kept_confirmations

    kept_scans = tx.keeps_rule(
      "a scan that has ended never changes",
      scans.all_old_rows(before.scans, scan => scan.status is :waiting),
    )
    proved require kept_scans

    kept_sightings = tx.keeps_rule(
      "a scan's clusters are saved as it ends, and never change",
      sightings.all_changes(before.sightings, ((number, _), _, _) => {
        before.scans.get(number)?.status is some(:waiting)
          and scans.get(number)?.status is some(:done(_))
      }),
    )
    proved require kept_sightings

    kept_rises = tx.keeps_rule(
      "a scan's rises are saved as it ends, and never change",
      rises.all_changes(before.rises, ((number, _), _, _) => {
        before.scans.get(number)?.status is some(:waiting)
          and scans.get(number)?.status is some(:done(_))
      }),
    )
    proved require kept_rises

    // Whichever route or job saves a cluster has to prove that it's one. Tests skip this proof.
    if not tx.skips_proof {
      proved require every key: (Int, Int) {
        if before.sightings.row(key) is none and sightings.row(key) is some(sighting) {
          is_warranted(sighting.cluster)
        }
      }
    }

    // A scan relies on this, since it reads the tracks long before it saves them.
    waiting = scans.count_by(it => it.status, "waiting")
    ends_a_scan = waiting < before.scans.count_by(it => it.status, "waiting")
    tx.guard_rule(
      "a cluster's track changes only as a scan ends, and its number is never freed",
      tracks.all_changes(before.tracks, (number, _, _) => ends_a_scan and tracks.has(number)),
    )

    tx.guard_rule(
      "a cluster that has merged stays so",
      tracks.all_old_rows(before.tracks, track => track.merged_into is none),
    )

    tx.guard_rule("at most 100 scans wait", waiting <= 100, message: "Too many scans are waiting.")

    // These two bound the work of a scan.
    tx.guard_rule(
      "there are at most 1,000 problems",
      problems.size() <= 1_000,
      message: "There are too many problems.",
    )

    tx.guard_rule(
      "there are at most 100,000 villages",
      villages.size() <= 100_000,
      message: "There are too many villages.",
    )
  }
}
