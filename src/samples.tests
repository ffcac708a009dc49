// Values that several modules' tests use.
import ./ground { Boundary, Line, Point }
import ./messages { Answer, Finding, Notice, Revision }
import ./owner { Utility }

pub const garden = Boundary { west: 0, south: 0, east: 10, north: 10 }
pub const street = Boundary { west: 0, south: 0, east: 30, north: 10 }

pub fn notice_of(revision: Revision, boundary: Boundary) -> Notice {
  Notice { ticket: "T1", revision, boundary }
}

pub fn answer_of(owner: Str, revision: Revision, boundary: Boundary, finding: Finding) -> Answer {
  Answer { owner, notice: notice_of(revision, boundary), finding }
}

// Its main runs through the street, and misses the garden.
pub const gas = Utility {
  name: "gas",
  lines: [Line { from: Point { x: 20, y: -50 }, to: Point { x: 20, y: 50 } }],
  marking_time: 5s,
}
