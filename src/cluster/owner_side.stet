// Has an owner take each of its steps, and sends and reports what comes of it. Its own rules are in
// src/owner.stet.
part of cluster

fn Cluster.deliver_notice(
  edit self,
  name: OwnerName,
  notice: Notice,
  now: Time,
  edit events: List<Event>,
) {
  proved require has_reached(@collector.disk, notice)
  claim if @is_current(notice) and @is_up(:owner(name)) {
    @has_responded(old self, name, notice, events)
  }

  match @owners[name].receive(notice, now) {
    none => events.push(:missed(:notice(name, notice)))
    some(:answer(answer)) => {
      events.push(:answered(answer))
      @send(:answer(answer), edit events)
    }
    some(:answer_again(answer)) => @send(:answer(answer), edit events)
    some(:start_marking(done_at)) => events.push(:marking(name, notice, done_at))
    some(:still_marking) => {}
    some(:outdated) => events.push(:ignored(name, notice))
  }
}

// An owner's timer for this ticket goes off.
pub fn Cluster.finish_marking(
  edit self,
  name: OwnerName,
  id: TicketId,
  now: Time,
  edit events: List<Event>,
) {
  // A crew that's done has its answer sent.
  claim every notice: Notice {
    if notice.ticket == id
        and (old @owners)[name].marking_ends(notice) is some(done_at)
        and done_at <= now {
      @has_sent(:answer(@owners[name].utility.answer_to(notice)), events)
    }
  }

  claim identical(@collector, old @collector)

  answer = @owners[name].finish_marking(id, now) else return
  events.push(:answered(answer))
  @send(:answer(answer), edit events)
}
