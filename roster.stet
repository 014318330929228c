// Keeps what each of a shared pool's callers has to undo before it leaves. A panic or a limit stops
// a caller without running any more of its code, and then someone else has to do that for it.
import tasks { EndWake, Notify, UnitId }

pub type Member<Duty> { serial: Int }

type Entry<Duty: Copy + Owned> { duty: Duty, unit: UnitId, end_wakes: [EndWake; 2] }

pub type Roster<Duty: Copy + Owned> {
  entries: Map<Member<Duty>, Entry<Duty>> = Map(),
  next_serial: Int = 0,
  end_wakes_seen: Int = 0,
}

pub fn Roster.new() -> Roster<Duty> { Roster {} }

pub fn Roster.size(self) -> Size { @entries.size }

// Adds the caller. If it's stopped before it's removed, a task that waits on each key is woken.
pub fn Roster.add(edit self, take duty: Duty, on_stop: [Notify; 2]) -> Member<Duty> uses tasks {
  member = Member<Duty> { serial: @next_serial }
  @next_serial += 1
  end_wakes = [on_stop[0].wake_one_at_end(), on_stop[1].wake_one_at_end()]
  @entries[member] = Entry { duty, unit: tasks.current_unit(), end_wakes }
  member
}

pub fn Roster.set_duty(edit self, member: Member<Duty>, take duty: Duty) {
  edit entry = @entries.get(member) else panic("a member isn't kept once it's removed")
  entry.duty = duty
}

pub fn Roster.remove(edit self, member: Member<Duty>) -> Duty uses tasks {
  entry = @entries.swap_remove(member) else panic("a member is removed only once")
  for end_wake in entry.end_wakes { end_wake.cancel() }
  entry.duty
}

// Removes the members that were stopped, and returns their duties. It looks at them only if some
// work has been stopped since it last did, so it's cheap to call often.
pub fn Roster.remove_stopped(edit self) -> List<Duty> uses tasks {
  end_wakes = tasks.end_wake_count()
  if end_wakes == @end_wakes_seen { return [] }
  @end_wakes_seen = end_wakes
  stopped = @entries.filter((_, entry) => entry.unit.has_ended()).keys()
  stopped.map(member => @remove(member))
}
