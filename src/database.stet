// The tables, and the rules that the database keeps whichever route writes to them.
import server/db
import server/idempotency_sql

pub type Migrations {}

// At startup the server runs any of these that it hasn't run before. To change a table, add a step
// at the end, and never edit one that has run.
pub Migrations is db.Schema {
  steps = [
    db.app_id("741f1ea529b150e8"),
    idempotency_sql.create_table,
    db.step(
      "create_team",
      "create table team (id bigserial primary key, name text not null unique)",
    ),
    db.step(
      "create_bowler",
      """
        create table bowler (
          id bigserial primary key,
          team_id bigint not null references team,
          name text not null,
          token_hash bytea unique,
          unique (team_id, id));
        alter table team
          add captain_id bigint unique,
          add foreign key (id, captain_id) references bowler (team_id, id)
        """,
    ),
  ]
}
