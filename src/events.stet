// Everything that can be seen to happen in a run.
import ./collector { Filing }
import ./messages { Answer, Notice, OwnerName, TicketId, Time }
import ./ticket { Owners, Refusal }

pub type Node = collector | owner(OwnerName)

pub type Message = notice(to: OwnerName, Notice) | answer(Answer)

// One copy of a message, while it's in the network.
pub type PacketId = distinct Int

pub type Event =
  // The excavator
  | draw_requested(Filing)
  | renewal_requested(TicketId)
  | cancellation_requested(TicketId)
  | held(Filing)  // The collector is down, so the request has to wait.
  | cancellation_held(TicketId)
  | expiry_set(Notice, due: Time)
  | expired(Notice)
  | call_not_made(OwnerName, TicketId)  // The collector is down.
  // The collector
  | filed(Notice, Owners)
  | withdrawn(Notice)
  | cancelled(TicketId)
  | retry_set(TicketId, due: Time)
  | phoned(OwnerName, TicketId)
  | call_missed(OwnerName, TicketId)  // The owner is down.
  | counted(Answer)
  | refused(Answer, Refusal)
  | cleared(Notice)
  // An owner
  | marking(OwnerName, Notice, done_at: Time)
  | answered(Answer)
  | ignored(OwnerName, Notice)  // It has seen a newer revision.
  | nothing_saved(OwnerName, TicketId)
  // The network
  | sent(PacketId, Message)
  | dropped(Message)
  | repeated(copy_id: PacketId, Message)
  | missed(Message)  // It arrived at a node that was down.
  | settled
  // Any node
  | crashed(Node)
  | restarted(Node)
