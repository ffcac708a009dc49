// What a scenario is. Its parts read one from text, in the format that README.md describes.
part scenario/lines
part scenario/values
part scenario/times

import time
import ./collector { Filing }
import ./events { Node }
import ./ground { Boundary, Coordinate, Line, Point }
import ./messages { OwnerName, TicketId, Time }
import ./network { Conditions, Delay, Percent }
import ./owner { Utility, have_distinct_names }
import ./ticket { Owners }

// Nodes that are chosen at random crash this far apart, and restart by themselves.
pub data Crashes { gap: Delay, downtime: Delay } where gap.shortest > 0s

pub type Action =
  | draw(Filing)  // Opens or redraws a ticket.
  | renew(TicketId)
  | cancel(TicketId)
  | phone(TicketId, OwnerName)
  | crash(Node)
  | restart(Node)
  | set_network(Conditions)
  | set_link(OwnerName, Conditions)
  | set_crashes(Crashes)
  | settle
  | end

pub data Step { at: Time, action: Action }

// The steps are in order of time, and name only these utilities. Only the last can be an `end`.
pub type Scenario {
  pub readonly utilities: List<Utility>,
  pub readonly validity: Duration?,
  pub readonly steps: List<Step>,
}
  claim have_distinct_names(@utilities)
  claim keeps_every_owner(@steps)

// Whether an owner that's once listed on a ticket is in every later redraw of it.
spec fn keeps_every_owner(steps: [Step]) -> Bool {
  every i, earlier in steps {
    every j, later in steps {
      if i < j
          and earlier.action is :draw(first)
          and later.action is :draw(second)
          and first.ticket == second.ticket {
        every name in first.owners { second.owners.has(name) }
      }
    }
  }
}
