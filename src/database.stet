// The tables.
import server/db
import server/idempotency_sql

pub type Migrations {}

// At startup the server runs any of these that it hasn't run before. To change a table, add a step
// at the end, and never edit one that has run.
pub Migrations is db.Schema {
  steps = [
    // Another app has another id, so neither starts on the other's database. Only change it if you
    // copy this project to begin a new app.
    db.app_id("3eeffd668159d91e"),
    idempotency_sql.create_table,
    db.step(
      "create_account",
      """
        create table account (
          id bigserial primary key,
          name text not null,
          role text not null,
          token_hash bytea unique);
        insert into account (name, role) values ('admin', 'staff')
        """,
    ),
    db.step(
      "create_food",
      """
        create table food (
          name text primary key,
          keep_days integer not null check (keep_days between 0 and 1000),
          max_reheats integer not null check (max_reheats between 0 and 1000))
        """,
    ),
    db.step(
      "create_menu",
      """
        create domain night as text check (value in
          ('monday', 'tuesday', 'wednesday', 'thursday', 'friday', 'saturday', 'sunday'));
        create domain grams as integer check (value between 1 and 1000000);
        create table menu (
          id bigserial primary key,
          name text not null,
          status text not null default 'draft'
            check (status in ('draft', 'published', 'withdrawn')));
        create table dinner (
          menu_id bigint not null references menu on delete cascade,
          position integer not null,
          name text not null,
          night night not null,
          primary key (menu_id, position),
          unique (menu_id, name),
          unique (menu_id, night));
        create table portion (
          menu_id bigint not null,
          position integer not null,
          dinner integer not null,
          food text not null references food,
          grams grams not null,
          is_cooked_apart boolean not null,
          primary key (menu_id, position),
          unique (menu_id, dinner, food),
          foreign key (menu_id, dinner) references dinner on delete cascade);
        create table draw (
          menu_id bigint not null,
          position integer not null,
          dinner integer not null,
          portion integer not null,
          grams grams not null,
          is_reheated boolean not null,
          primary key (menu_id, position),
          foreign key (menu_id, dinner) references dinner on delete cascade,
          foreign key (menu_id, portion) references portion on delete cascade)
        """,
    ),
    // `nights` has a night or a null for each of the menu's dinners, in order of position. `bought`
    // has positions of draws, and `pinned` of dinners.
    db.step(
      "create_week",
      """
        create table week (
          id bigserial primary key,
          subscriber_id bigint not null references account,
          menu_id bigint not null references menu,
          starts_on date not null check (extract(isodow from starts_on) = 1),
          time_zone text not null,
          nights text[] not null,
          bought bigint[] not null default array[]::bigint[],
          skipped text[] not null default array[]::text[],
          pinned bigint[] not null default array[]::bigint[],
          unique (subscriber_id, starts_on));
        create index week_by_menu on week (menu_id)
        """,
    ),
  ]
}
