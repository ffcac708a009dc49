// An owner's rules. It answers "free" at once if none of its lines touch the boundary. Otherwise it
// sends a crew to mark them, and answers "marked" when the crew is done.
//
// A new answer has to be saved before it's sent. Nothing else survives a crash, so unfinished
// marking starts again when the collector next asks.
import ./ground { Boundary, Line, is_within_at, no_line_is_overlooked }
import ./messages { Answer, Notice, OwnerName, TicketId, Time }

pub data Utility { name: OwnerName, lines: List<Line>, marking_time: Duration }

pub spec fn have_distinct_names(utilities: [Utility]) -> Bool {
  every i, a in utilities {
    every j, b in utilities { i == j or a.name != b.name }
  }
}

pub fn Utility.is_affected(self, boundary: Boundary) -> Bool {
  claim result == any line in @lines { line.touches(boundary) }

  @lines.any(line => line.touches(boundary))
}

// Whether this is the utility's answer, and is true of its lines.
pub spec fn Utility.stands_by(self, answer: Answer) -> Bool {
  answer.owner == @name and (answer.finding == :marked) == @is_affected(answer.notice.boundary)
}

// The only answer to this notice that the utility stands by.
pub fn Utility.answer_to(self, notice: Notice) -> Answer {
  claim @stands_by(result) and result.notice == notice

  Answer {
    owner: @name,
    notice,
    finding: if @is_affected(notice.boundary) { :marked } else { :free },
  }
}

// An answer that it stands by never says "free" with a point of one of its lines in the boundary.
pub proof fn free_is_safe(utility: Utility, answer: Answer, line: Line, part: Int, whole: Int) {
  require utility.stands_by(answer) and utility.lines.has(line)
  require is_within_at(line, answer.notice.boundary, part, whole)
  claim answer.finding != :free

  no_line_is_overlooked(line, answer.notice.boundary, part, whole)
}

// The newest notice that the owner has seen for a ticket, and how far it has got with it.
pub data Job { notice: Notice, progress: Progress }
pub type Progress = marking(done_at: Time) | answered(Answer)

pub type Reaction =
  | answer(Answer)                // Save this, and then send it.
  | answer_again(Answer)          // Send this, which is saved already.
  | start_marking(done_at: Time)  // Call `finish_marking` at that time.
  | still_marking
  | outdated

pub type Owner { pub readonly utility: Utility, pub readonly jobs: Map<TicketId, Job> }
  claim every id, job in @jobs { job.notice.ticket == id }
  claim every _, job in @jobs {
    match job.progress {
      :marking(_) => @utility.is_affected(job.notice.boundary)
      :answered(answer) => answer.notice == job.notice and @utility.stands_by(answer)
    }
  }

// Whether the owner would only ever repeat answers that are among these.
pub spec fn Owner.repeats_only(self, answers: [Answer]) -> Bool {
  every _, job in @jobs {
    if job.progress is :answered(answer) { answers.has(answer) }
  }
}

// Starts from the saved answers, of which the newest is last.
pub fn Owner.start(utility: Utility, saved: [Answer]) -> Owner {
  proved require every answer in saved { utility.stands_by(answer) }
  claim result.utility == utility and result.repeats_only(saved)
  claim every _, job in result.jobs { job.progress is :answered(_) }

  var jobs = Map<TicketId, Job>()
  for answer in saved {
    jobs[answer.notice.ticket] = Job { notice: answer.notice, progress: :answered(answer) }
  }

  Owner { utility, jobs }
}

pub fn Owner.receive(edit self, notice: Notice, now: Time) -> Reaction {
  spec before = (old @jobs).get(notice.ticket)
  claim @utility == old @utility

  // Every answer is true, and is about the notice that was received.
  claim if result is :answer(answer) | :answer_again(answer) {
    answer.notice == notice and @utility.stands_by(answer)
  }

  // Only a notice that's older than one already seen is ignored.
  claim (result is :outdated) == (before is some(job) and notice.revision < job.notice.revision)

  // Neither that nor a repeat changes anything. Otherwise marking that outlasts the collector's
  // wait would be put off for ever.
  claim if before is some(job) and (job.notice == notice or result is :outdated) {
    identical(@jobs, old @jobs)
  }

  if @jobs.get(notice.ticket) is some(job) {
    if notice.revision < job.notice.revision { return :outdated }
    if notice == job.notice {
      return match job.progress {
        :marking(_) => :still_marking
        :answered(answer) => :answer_again(answer)
      }
    }
  }

  if @utility.is_affected(notice.boundary) {
    done_at = now + @utility.marking_time
    @jobs[notice.ticket] = Job { notice, progress: :marking(done_at) }
    return :start_marking(done_at)
  }

  answer = Answer { owner: @utility.name, notice, finding: :free }
  @jobs[notice.ticket] = Job { notice, progress: :answered(answer) }
  :answer(answer)
}

// Returns an answer to save and send, if the crew is done. The timer of a job that a crash or a
// newer notice has ended does no harm.
pub fn Owner.finish_marking(edit self, id: TicketId, now: Time) -> Answer? {
  spec before = (old @jobs).get(id)
  claim @utility == old @utility
  claim (result is not none)
    == (before is some(job) and job.progress is :marking(done_at) and done_at <= now)
  claim if result is some(answer) {
    answer.notice == before?.notice and @utility.stands_by(answer)
  }

  edit job = try @jobs.get(id)
  :marking(done_at) = job.progress else return none
  if now < done_at { return none }
  answer = Answer { owner: @utility.name, notice: job.notice, finding: :marked }
  job.progress = :answered(answer)
  answer
}
