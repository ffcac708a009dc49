// Values that several modules' tests use.
import ./ground { Boundary }
import ./messages { Answer, Finding, Notice, Revision }

pub const garden = Boundary { west: 0, south: 0, east: 10, north: 10 }
pub const street = Boundary { west: 0, south: 0, east: 30, north: 10 }

pub fn notice_of(revision: Revision, boundary: Boundary) -> Notice {
  Notice { ticket: "T1", revision, boundary }
}

pub fn answer_of(owner: Str, revision: Revision, boundary: Boundary, finding: Finding) -> Answer {
  Answer { owner, notice: notice_of(revision, boundary), finding }
}
