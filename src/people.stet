// The company's people, whom the coordinator keeps up to date.
import json { Json }
import sql { Row }
import server/db { Tx }
import server/http { Created }
import server/row
import server/verbs { Verbs }
import ./access { Coordinator }

pub fn add_routes(edit router: http.Router<Text>) { router.change("POST /people", add_person) }

type Name = Text where not it.is_blank() and it.char_count() <= 200, "must have 1 to 200 characters"

data NewPerson is Json { name: Name }
data Added is Json, Row { id: Int }

fn add_person(coordinator: Coordinator, edit tx: Tx, new: NewPerson) -> Created<Added> {
  Created(
    row.required(
      tx.execute_one<Added>(
        "insert into {access.all_people(coordinator)} (name) values ({new.name}) returning *"
      )
    )
  )
}
