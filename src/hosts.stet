// The machines that the nodes run on. Each has a disk, which its node reads and writes in place,
// and a memory, which a crash wipes. They have no rules of their own.
import ./collector { Collector, Mailing, Receipt, Request }
import ./messages { Answer, Notice, TicketId, Time }
import ./owner { Owner, OwnerDisk, Reaction, Utility }
import ./ticket { Ticket }

// Whether `after` keeps everything in `before`, other than answers that a newer revision withdrew.
pub spec fn carries_on(before: Map<TicketId, Ticket>, after: Map<TicketId, Ticket>) -> Bool {
  every id, earlier in before {
    after.get(id) is some(later)
      and (later.notice.revision > earlier.notice.revision
        or (later.notice == earlier.notice
          and later.owners == earlier.owners
          and later.expiry == earlier.expiry
          and (later.is_cancelled or not earlier.is_cancelled)
          and earlier.answers.is_prefix_of(later.answers)))
  }
}

pub type CollectorHost {
  pub readonly disk: Map<TicketId, Ticket>,
  pub readonly memory: Collector?,  // This is none while the host is down.
}
  claim every id, ticket in @disk { ticket.notice.ticket == id }
  claim every method { carries_on(old @disk, @disk) }

pub fn CollectorHost.new() -> CollectorHost {
  CollectorHost { disk: Map(), memory: Collector.start(0s) }
}

pub fn CollectorHost.is_up(self) -> Bool { @memory is not none }

// When the ticket is next due to be sent out.
pub fn CollectorHost.due(self, id: TicketId) -> Time? {
  @memory?.next_retry(try @disk.get(id))?.due
}

pub fn CollectorHost.crash(edit self) { @memory = none }

pub fn CollectorHost.restart(edit self, now: Time) { @memory = Collector.start(now) }

// Each of the next four returns none if the host is down.
pub fn CollectorHost.file(edit self, request: Request, now: Time) -> Ticket? {
  edit node = try @memory
  node.file(edit @disk, request, now)
}

pub fn CollectorHost.cancel(edit self, id: TicketId) -> Ticket? {
  node = try @memory
  node.cancel(edit @disk, id)
}

pub fn CollectorHost.receive(edit self, answer: Answer, now: Time) -> Receipt? {
  edit node = try @memory
  node.receive(edit @disk, answer, now)
}

pub fn CollectorHost.remind(edit self, id: TicketId, now: Time) -> Mailing? {
  edit node = try @memory
  node.remind(try @disk.get(id), now)
}

pub type OwnerHost {
  pub readonly utility: Utility,
  pub readonly disk: OwnerDisk,
  pub readonly memory: Owner?,  // This is none while the host is down.
}
  claim @disk.is_true_of(@utility)
  claim if @memory is some(node) { node.marks_for(@utility) }
  claim every method {
    @utility == old @utility and (old @disk.answers).is_prefix_of(@disk.answers)
  }

pub fn OwnerHost.new(utility: Utility) -> OwnerHost {
  OwnerHost { utility, disk: OwnerDisk.new(), memory: Owner.start() }
}

pub fn OwnerHost.is_up(self) -> Bool { @memory is not none }

// When the crew will be done, if it's marking for this notice.
pub fn OwnerHost.marking_ends(self, notice: Notice) -> Time? {
  job = try @memory?.jobs.get(notice.ticket)
  if job.notice == notice { job.done_at } else { none }
}

pub fn OwnerHost.crash(edit self) { @memory = none }

pub fn OwnerHost.restart(edit self) { @memory = Owner.start() }

// Each of the next two returns none if the host is down.
pub fn OwnerHost.receive(edit self, notice: Notice, now: Time) -> Reaction? {
  claim if result is some(:answer(answer) | :answer_again(answer)) { @disk.answers.has(answer) }

  edit node = try @memory
  node.receive(@utility, edit @disk, notice, now)
}

pub fn OwnerHost.finish_marking(edit self, id: TicketId, now: Time) -> Answer? {
  claim if result is some(answer) { @disk.answers.has(answer) }

  edit node = try @memory
  node.finish_marking(@utility, edit @disk, id, now)
}
