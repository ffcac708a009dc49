// Values that several modules' tests use.
import ./collector { Filing, Request }
import ./ground { Boundary, Line, Point }
import ./messages { Answer, Finding, Notice, Revision }
import ./owner { Utility }
import ./ticket { Owners }

pub const garden = Boundary { west: 0, south: 0, east: 10, north: 10 }
pub const street = Boundary { west: 0, south: 0, east: 30, north: 10 }

// These four are all about the ticket T1.
pub fn filing_of(boundary: Boundary, owners: Owners = ["gas"]) -> Filing {
  Filing { ticket: "T1", boundary, owners }
}

pub fn request_of(boundary: Boundary, owners: Owners = ["gas"]) -> Request {
  Request { filing: filing_of(boundary, owners), expiry: none }
}

pub fn notice_of(revision: Revision, boundary: Boundary) -> Notice {
  Notice { ticket: "T1", revision, boundary }
}

pub fn answer_of(owner: Str, revision: Revision, boundary: Boundary, finding: Finding) -> Answer {
  Answer { owner, notice: notice_of(revision, boundary), finding }
}

// Its main runs through the street, and misses the garden.
pub const gas = Utility {
  name: "gas",
  lines: [Line { from: Point { x: 20, y: -50 }, to: Point { x: 20, y: 50 } }],
  marking_time: 5s,
}

// Generated tests choose among these few owners, so that their steps collide.
pub type Company = gas | water | power

// How long a ticket may take to clear once the network has settled, with its nodes up. The numbers
// are written out, so that a slower collector or link can't loosen the tests.
pub fn time_to_clear(marking_time: Duration) -> Duration {
  longest_wait = 30s
  round_trip = 20ms
  longest_wait + marking_time + round_trip
}
