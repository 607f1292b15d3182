// The tables. Every statement in the program is checked against them.
import server/db
import server/db_rules
import server/idempotency_sql
import server/jobs_sql
import server/members_sql
import server/session_sql

// The rule against overlaps, in the diagram of whoever works the duty. Of the other duties there
// that begin before this one ends, the last is over by the time it begins. That finds any overlap,
// since two that are next to each other then overlap, and one of those has just been written. An
// exclusion constraint made adding duties over ten times slower.
const is_clear_in_its_diagram: Literal = """
  new.is_canceled or coalesce(new.shifted_on, new.sign_on) >= coalesce(
    (select coalesce(shifted_off, sign_off) from duty
      where coalesce(handed_to, crew_id) = coalesce(new.handed_to, new.crew_id)
        and not is_canceled and id <> new.id
        and coalesce(shifted_on, sign_on) < coalesce(new.shifted_off, new.sign_off)
      order by coalesce(shifted_on, sign_on) desc limit 1),
    '-infinity')
  """

pub type Migrations {}

// At startup the server runs any of these that it hasn't run before. To change a table, add a step
// at the end, and never edit one that has run.
pub Migrations is db.Schema {
  steps = [
    db.app_id("81d9826a8661e9dc"),
    idempotency_sql.create_table,
    members_sql.create_table,
    session_sql.create_table,
    db.step(
      "create_crew",
      "create table crew (id text primary key, name text not null, email text not null)",
    ),
    db.step(
      "create_duty",
      """
        create table duty (
          id text primary key,
          crew_id text not null references crew,
          sign_on timestamptz not null,
          sign_off timestamptz not null check (sign_off > sign_on));
        create index duty_by_crew on duty (crew_id);
        create table timetable (id integer primary key check (id = 1));
        insert into timetable values (1)
        """,
    ),
    // A duty keeps its planned times. If it has an amendment_id, it runs at that shift's times.
    // Shifts and notices are a record, so they outlast a duty that's removed.
    db.step(
      "create_amendment",
      """
        create table amendment (
          id bigserial primary key,
          title text not null,
          loaded_by text not null references st_member,
          loaded_at timestamptz not null default now(),
          minimum_rest_minutes bigint not null,
          superseded_by bigint references amendment);
        create table shift (
          amendment_id bigint not null references amendment,
          duty_id text not null,
          sign_on timestamptz not null,
          sign_off timestamptz not null check (sign_off > sign_on),
          primary key (amendment_id, duty_id));
        alter table duty
          add column amendment_id bigint,
          add foreign key (amendment_id, id) references shift;
        create index duty_by_amendment on duty (amendment_id) where amendment_id is not null;
        create table notice (
          id bigserial primary key,
          amendment_id bigint not null references amendment,
          crew_id text not null references crew,
          rests jsonb not null,
          constraint one_notice_each unique (amendment_id, crew_id))
        """,
    ),
    jobs_sql.create_calls_table,
    db.step(
      "add_notice_delivery",
      "alter table notice add column status text not null default 'queued', add column try_id text",
    ),
    db.step("index_notice_status", "create index notice_by_status on notice (status, id)"),
    // A shifted duty has a copy of its shift's times, so that one index orders a whole diagram. An
    // older build doesn't write those.
    db.step(
      "add_duty_shifted_times",
      """
        alter table duty add column shifted_on timestamptz, add column shifted_off timestamptz;
        update duty set (shifted_on, shifted_off) =
          (select sign_on, sign_off from shift where amendment_id = duty.amendment_id and duty_id = duty.id)
          where amendment_id is not null;
        alter table shift add unique (amendment_id, duty_id, sign_on, sign_off);
        alter table duty
          add constraint shifted_by_an_amendment check (num_nulls(amendment_id, shifted_on, shifted_off) in (0, 3)),
          add constraint shifted_as_amended foreign key (amendment_id, id, shifted_on, shifted_off)
            references shift (amendment_id, duty_id, sign_on, sign_off)
        """,
    ).block_rollback(),
    db.step(
      "index_duty_in_order",
      """
        create index duty_in_order on duty (crew_id, coalesce(shifted_on, sign_on));
        drop index duty_by_crew
        """,
    ),
    db_rules.on_insert("new_duty_never_overlaps", "duty", retired_overlap_rule),
    db_rules.on_update("moved_duty_never_overlaps", "duty", retired_overlap_rule),
    db_rules.on_update(
      "superseded_amendment_shifts_nothing",
      "amendment",
      "(new.superseded_by is null or not exists (select 1 from duty where amendment_id = new.id))",
    ),
    db.step(
      "index_shift_by_duty",
      "create index concurrently if not exists shift_by_duty on shift (duty_id)",
    ),
    // These keep a shift as it was loaded. One that gave no times has the duty's planned ones.
    db.step(
      "add_shift_forms",
      """
        alter table shift
          add column crew_id text references crew,
          add column has_times boolean not null default true,
          add column is_canceled boolean not null default false
        """,
    ),
    // A duty's crew_id stays as planned. It's in the diagram of `handed_to` if it has one, and in
    // none if it's canceled. An older build would show it in its planned crew member's.
    db.step(
      "add_duty_away",
      """
        alter table duty
          add column handed_to text references crew,
          add column is_canceled boolean not null default false,
          add constraint away_by_an_amendment
            check (amendment_id is not null or (handed_to is null and not is_canceled))
        """,
    ).block_rollback(),
    // The first has canceled duties too, since Postgres ignores a partial index's statistics.
    db.step(
      "index_duty_as_worked",
      """
        create index duty_as_worked on duty (coalesce(handed_to, crew_id), coalesce(shifted_on, sign_on));
        create index duty_handed_over on duty (crew_id) where handed_to is not null;
        analyze duty
        """,
    ),
    db_rules.on_insert("new_duty_never_overlaps_as_worked", "duty", is_clear_in_its_diagram),
    db_rules.on_update("moved_duty_never_overlaps_as_worked", "duty", is_clear_in_its_diagram),
    db_rules.drop("new_duty_never_overlaps"),
    db_rules.drop("moved_duty_never_overlaps"),
    db_rules.on_update(
      "duty_is_worked_as_amended",
      "duty",
      """
        new.amendment_id is null or exists (
          select 1 from shift where amendment_id = new.amendment_id and duty_id = new.id
            and is_canceled = new.is_canceled
            and nullif(crew_id, new.crew_id) is not distinct from new.handed_to)
        """,
    ),
    db.step("drop_duty_in_order", "drop index concurrently if exists duty_in_order"),
    // Someone who has been removed has no address. An older build would offer them as cover.
    db.step("allow_removed_crew", "alter table crew alter column email drop not null")
      .block_rollback(),
    db_rules.on_update(
      "removed_crew_have_no_duties",
      "crew",
      """
        new.email is not null or not exists (
          select 1 from duty
          where coalesce(handed_to, crew_id) = new.id or (crew_id = new.id and handed_to is not null))
        """,
    ),
  ]
}

// The rule from before duties could be handed over or canceled. Later steps drop it, and it's only
// here because a step that has run can't change.
const retired_overlap_rule: Literal = """
  coalesce(new.shifted_on, new.sign_on) >= coalesce(
    (select coalesce(shifted_off, sign_off) from duty
      where crew_id = new.crew_id and id <> new.id
        and coalesce(shifted_on, sign_on) < coalesce(new.shifted_off, new.sign_off)
      order by coalesce(shifted_on, sign_on) desc limit 1),
    '-infinity')
  """
