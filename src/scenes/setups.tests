// The shipments that the scenes of several subjects start from.
import server/scenarios { Reply, TestClient }
import ../sample_rows { rows, spare_seat }
import ./steps { commit, open_shipment, report, set_needs, shelve, upload, volunteer }

// Left alone, the plan repairs B with a brake from A.
pub fn two_chairs() -> Text { rows("A", [:seat, :backrest]) + rows("B", [:left_brake]) }

// Commits a plan that builds A with B's seat, and strips B, when three 18 in chairs are needed.
// `others` has the rows of any other chairs.
pub fn commit_first_order(huda: TestClient, others: Str = "") -> Reply {
  _ = upload(huda, rows("A", broken: [:seat]) + rows("B", frame: :unsafe) + others)
  _ = set_needs(huda, [("18 in", 3)])
  commit(huda)
}

// S1 and S2 would fit A, and S3 wouldn't.
pub fn three_seats() -> Text {
  spare_seat("S1", :worn) + spare_seat("S2") + spare_seat("S3", width: "16 in")
}

// Commits the first order, and shelves the three seats. A volunteer then reports that B's seat has
// failed. Returns huda and the volunteer.
pub fn with_a_failed_seat() -> (TestClient, TestClient) {
  (huda, sami) = (open_shipment(), volunteer("sami"))
  _ = commit_first_order(huda)
  _ = shelve(huda, three_seats())
  expect report(sami, "jan.b.seat").status() == 200
  (huda, sami)
}
