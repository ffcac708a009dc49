// What the nodes say to each other.
import ./ground { Boundary }

pub type TicketId = Text
pub type OwnerName = Text

// A ticket opens at revision 1, and each redraw or renewal adds one.
pub type Revision = Int where it >= 1

// One revision of a ticket, which the collector asks owners about.
pub data Notice { ticket: TicketId, revision: Revision, boundary: Boundary }

pub type Finding = free | marked

// An answer repeats the whole notice, so that it can't be taken for an answer to another one.
pub data Answer { owner: OwnerName, notice: Notice, finding: Finding }

// How long it has been since the run began. There is one clock, so the collector can judge an
// expiry that the excavator set.
pub type Time = Duration
