// An owner's rules. It answers "free" at once if none of its lines touch the boundary. Otherwise it
// sends a crew to mark them, and answers "marked" when the crew is done.
//
// Each step reads and writes its disk in place, so a new answer is saved before it's sent.
// Unfinished marking isn't saved, so after a crash it starts again when the collector next asks.
import ./ground { Boundary, Line, is_within_at, no_line_is_overlooked }
import ./messages { Answer, Notice, OwnerName, TicketId, Time }

pub data Utility { name: OwnerName, lines: List<Line>, marking_time: Duration }

pub spec fn have_distinct_names(utilities: [Utility]) -> Bool {
  every i, a in utilities {
    every j, b in utilities { i == j or a.name != b.name }
  }
}

pub fn Utility.is_affected(self, boundary: Boundary) -> Bool {
  claim result == any line in @lines { line.touches(boundary) }

  @lines.any(line => line.touches(boundary))
}

// Whether this is the utility's answer, and is true of its lines.
pub spec fn Utility.stands_by(self, answer: Answer) -> Bool {
  answer.owner == @name and (answer.finding == :marked) == @is_affected(answer.notice.boundary)
}

// The only answer to this notice that the utility stands by.
pub fn Utility.answer_to(self, notice: Notice) -> Answer {
  claim @stands_by(result) and result.notice == notice

  Answer {
    owner: @name,
    notice,
    finding: if @is_affected(notice.boundary) { :marked } else { :free },
  }
}

// An answer that it stands by never says "free" with a point of one of its lines in the boundary.
pub proof fn free_is_safe(utility: Utility, answer: Answer, line: Line, part: Int, whole: Int) {
  require utility.stands_by(answer) and utility.lines.has(line)
  require is_within_at(line, answer.notice.boundary, part, whole)
  claim answer.finding != :free

  no_line_is_overlooked(line, answer.notice.boundary, part, whole)
}

// All that an owner keeps through a crash.
pub type OwnerDisk {
  pub readonly answers: List<Answer> = [],  // Every answer that it has given, oldest first.
  newest: Map<TicketId, Int> = Map(),       // Where each ticket's last one is, among those.
  // The boundaries that it has found lines in, so that marking which starts again needs no second
  // search of its map.
  crossed: Set<Boundary> = Set(),
}
  claim every id, at in @newest { @answers.get(at)?.notice.ticket == id }
  claim every index, answer in @answers {
    @newest.get(answer.notice.ticket) is some(at) and index <= at
  }

// Whether all that's saved is true of the utility's lines.
pub spec fn OwnerDisk.is_true_of(self, utility: Utility) -> Bool {
  (every answer in @answers { utility.stands_by(answer) })
    and every boundary in @crossed { utility.is_affected(boundary) }
}

pub fn OwnerDisk.new() -> OwnerDisk { OwnerDisk {} }

pub fn OwnerDisk.last_saved(self, id: TicketId) -> read Answer? {
  claim result == @answers.last_where(answer => answer.notice.ticket == id)

  @answers[try @newest.get(id)]
}

fn OwnerDisk.save(edit self, answer: Answer) {
  @newest[answer.notice.ticket] = @answers.size
  @answers.push(answer)
}

// Marking that a crew has yet to finish. It's for the newest notice that the owner has seen.
pub data Job { notice: Notice, done_at: Time }

pub type Reaction =
  | answer(Answer)                // Send this, which has just been saved.
  | answer_again(Answer)          // Send this, which was saved before.
  | start_marking(done_at: Time)  // Call `finish_marking` at that time.
  | still_marking
  | outdated

pub type Owner { pub readonly jobs: Map<TicketId, Job> }
  claim every id, job in @jobs { job.notice.ticket == id }

// Whether the crews are only out where the utility has lines.
pub spec fn Owner.marks_for(self, utility: Utility) -> Bool {
  every _, job in @jobs { utility.is_affected(job.notice.boundary) }
}

pub fn Owner.start() -> Owner {
  claim result.jobs.is_empty()

  Owner { jobs: Map() }
}

pub fn Owner.receive(
  edit self,
  utility: Utility,
  edit disk: OwnerDisk,
  notice: Notice,
  now: Time,
) -> Reaction {
  proved require @marks_for(utility) and disk.is_true_of(utility)
  spec saved = (old disk).last_saved(notice.ticket)
  spec before = (old @jobs).get(notice.ticket)?.notice else saved?.notice
  claim @marks_for(utility) and disk.is_true_of(utility)

  // Every answer is true, and is about the notice that was received.
  claim if result is :answer(answer) | :answer_again(answer) {
    answer.notice == notice and utility.stands_by(answer)
  }

  claim if result is :answer_again(answer) { answer == saved }

  // Only a notice that's older than one already seen is ignored.
  claim (result is :outdated) == (before is some(seen) and notice.revision < seen.revision)

  // Neither that nor a repeat changes anything. Otherwise marking that outlasts the collector's
  // wait would be put off for ever.
  claim if before == notice or result is :outdated { identical(@jobs, old @jobs) }

  if @jobs.get(notice.ticket) is some(job) {
    if notice.revision < job.notice.revision { return :outdated }
    if notice == job.notice { return :still_marking }
  } else if disk.last_saved(notice.ticket) is some(answer) {
    if notice.revision < answer.notice.revision { return :outdated }
    if notice == answer.notice { return :answer_again(answer) }
  }

  if disk.crossed.has(notice.boundary) or utility.is_affected(notice.boundary) {
    disk.crossed.add(notice.boundary)
    done_at = now + utility.marking_time
    @jobs[notice.ticket] = Job { notice, done_at }
    return :start_marking(done_at)
  }

  _ = @jobs.swap_remove(notice.ticket)
  answer = Answer { owner: utility.name, notice, finding: :free }
  disk.save(answer)
  :answer(answer)
}

// Saves an answer and returns it to be sent, if the crew is done. The timer of a job that a crash
// or a newer notice has ended does no harm.
pub fn Owner.finish_marking(
  edit self,
  utility: Utility,
  edit disk: OwnerDisk,
  id: TicketId,
  now: Time,
) -> Answer? {
  proved require @marks_for(utility) and disk.is_true_of(utility)
  spec before = (old @jobs).get(id)
  claim @marks_for(utility) and disk.is_true_of(utility)
  claim (result is not none) == (before is some(job) and job.done_at <= now)
  claim if result is some(answer) {
    answer.notice == before?.notice and utility.stands_by(answer)
  }

  job = try @jobs.get(id)
  if now < job.done_at { return none }
  answer = Answer { owner: utility.name, notice: job.notice, finding: :marked }
  _ = @jobs.swap_remove(id)
  disk.save(answer)
  answer
}
