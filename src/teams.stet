// The secretary enters the teams.
import error
import json { Json }
import sql { Row }
import server/db { Tx }
import server/http { Created }
import server/verbs { Verbs }
import ./access { Secretary }

pub fn add_routes(edit router: http.Router<Text>) { router.change("POST /teams", add_team) }

type Name = Text where 1 <= it.char_count() <= 100 and not it.is_blank()

data Named is Json { name: Name }
data Added is Json, Row { id: Int }

fn add_team(secretary: Secretary, edit tx: Tx, new: Named) -> Created<Added> {
  added = tx.execute_one<Added>("""
    insert into {access.teams_for(secretary)} (name) values ({new.name})
    on conflict (name) do nothing returning id
    """)
  Created(added else fail error.conflict("another team has that name", code: "name_taken"))
}
