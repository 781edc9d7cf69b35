// Reads what a matching goes by. This is the only module that reads everyone's exclusions, and
// package.stet says who may see those.
import server/db { Tx }
import ./access { Coordinator, Side }
import ./rounds { Year }
import ./stated { EntryRow, Standing, Standings }

// Returns one side in the order that they entered.
pub fn entries(coordinator: Coordinator, edit tx: Tx, year: Year, side: Side) -> List<EntryRow> {
  tx.all<EntryRow>("""
    select person_id as id, topics, free_hours, ranking, capacity
    from {access.all_entries(coordinator)} where year = {year} and side = {side} order by number
    """)
}

pub fn standings(coordinator: Coordinator, edit tx: Tx, year: Year) -> Standings {
  rows = tx.all<Standing>("""
    select person.id, person.managers, array_agg(entry.side order by entry.side) as sides,
      array_agg(entry.revision order by entry.side) as revisions,
      array(
        select exclusion.excluded_id from {access.exclusions_for_matching(coordinator)}
        where exclusion.person_id = person.id) as excluded,
      array(
        select pair.mentor_id from {access.all_pairs(coordinator)}
        where pair.year = {year} and pair.employee_id = person.id and pair.ended_at is not null
      ) as former_mentors
    from {access.all_entries(coordinator)}
      join {access.all_people(coordinator)} on person.id = entry.person_id
    where entry.year = {year} group by person.id, person.managers
    """)

  var by_id = Standings()
  for standing in take rows { by_id.put(standing.id, standing) }
  by_id
}
