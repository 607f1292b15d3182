// The tables. Every statement in the program is checked against them.
import server/db
import server/idempotency_sql
import server/members_sql
import server/session_sql

pub type Migrations {}

// At startup the server runs any of these that it hasn't run before. To change a table, add a step
// at the end, and never edit one that has run.
pub Migrations is db.Schema {
  steps = [
    db.app_id("81d9826a8661e9dc"),
    idempotency_sql.create_table,
    members_sql.create_table,
    session_sql.create_table,
    db.step(
      "create_crew",
      "create table crew (id text primary key, name text not null, email text not null)",
    ),
    db.step(
      "create_duty",
      """
        create table duty (
          id text primary key,
          crew_id text not null references crew,
          sign_on timestamptz not null,
          sign_off timestamptz not null check (sign_off > sign_on));
        create index duty_by_crew on duty (crew_id);
        create table timetable (id integer primary key check (id = 1));
        insert into timetable values (1)
        """,
    ),
  ]
}
