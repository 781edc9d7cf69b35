// A round in which the coordinator can spoil one draft after another.
import ./scenes {
  Colleague, colleague, coordinator, dismiss, end_pair, match_now, offer, seek, set_manager,
  start_round,
}
import ./stalls { Kind }

// Each of Mo's would-be employees reports to Oz, who is a mentor too. Cat is left waiting for Pat.
pub data Crowd { mo: Colleague, cat: Colleague, employees: List<Colleague> }

pub fn gather_crowd(size: Int, kind: Kind) -> Crowd {
  start_round()
  (mo, oz) = (colleague("Mo"), colleague("Oz"))
  for mentor in [mo, oz] { _ = offer(mentor, ["Go"], size) }
  employees = List.filled_by(size, at => colleague("Employee {at}", oz.id))
  for employee in employees { _ = seek(employee, ["Go"]) }
  if kind == :top_up { _ = match_now() }

  cat = colleague("Cat")
  _ = seek(cat, ["Art"])
  _ = offer(colleague("Pat"), ["Art"], 1)
  Crowd { mo, cat, employees }
}

// The coordinator's changes that spoil a draft. Only a top-up's round has pairs to end.
pub type Spoiler = leaving | moving | ending

pub fn each_spoiler(kind: Kind) -> Spoiler {
  each(Spoiler.all.filter(spoiler => kind == :top_up or spoiler != :ending))
}

pub fn Crowd.spoil(self, spoiler: Spoiler, turn: Int) {
  employee = @employees[turn]
  reply = match spoiler {
    :leaving => dismiss(employee.id)
    :moving => set_manager(employee.id, none)
    :ending => end_pair(coordinator(), employee, @mo)
  }

  expect reply.status() == 204
}
