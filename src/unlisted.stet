// The services that a day's open desks started without listing them.
import ./logs { Problem }
import ./roster { Roster }

// Has the lowest line of the desk log for each desk and service.
pub type UnlistedServices { lines: Map<(Text, Text), Int> = Map() }

pub fn UnlistedServices.new() -> UnlistedServices { UnlistedServices {} }

pub fn UnlistedServices.note_start(edit self, desks: Roster, desk: Str, service: Str, line: Int) {
  if desks.duty(desk).skills.allow(service) { return }
  edit lowest = @lines.get_or_insert((desk, service), line)
  lowest = min(lowest, line)
}

pub fn UnlistedServices.warnings(self) -> List<Problem> {
  @lines.entry_list().sorted_by(entry => entry.value).map(entry => {
    (desk, service) = entry.key
    message = "desk {desk} doesn't list {service}, so it isn't counted as free for it"
    Problem { source: :desks, line: entry.value, message }
  })
}
