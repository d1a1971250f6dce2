// The tables, and the rules that the database checks at each commit.
import server/db
import server/db_rules
import server/idempotency_sql

pub type Migrations {}

// At startup the server runs any of these that it hasn't run before. To change a table, add a step
// at the end, and never edit one that has run.
pub Migrations is db.Schema {
  steps = [
    // Another app has another id, so neither starts on the other's database. Only change it if you
    // copy this project to begin a new app.
    db.app_id("3eeffd668159d91e"),
    idempotency_sql.create_table,
    db.step(
      "create_account",
      """
        create table account (
          id bigserial primary key,
          name text not null,
          role text not null,
          token_hash bytea unique);
        insert into account (name, role) values ('admin', 'staff')
        """,
    ),
    db.step(
      "create_food",
      """
        create table food (
          name text primary key,
          keep_days integer not null check (keep_days between 0 and 1000),
          max_reheats integer not null check (max_reheats between 0 and 1000))
        """,
    ),
    db.step(
      "create_menu",
      """
        create domain night as text check (value in
          ('monday', 'tuesday', 'wednesday', 'thursday', 'friday', 'saturday', 'sunday'));
        create domain grams as integer check (value between 1 and 1000000);
        create table menu (
          id bigserial primary key,
          name text not null,
          status text not null default 'draft'
            check (status in ('draft', 'published', 'withdrawn')));
        create table dinner (
          menu_id bigint not null references menu on delete cascade,
          position integer not null,
          name text not null,
          night night not null,
          primary key (menu_id, position),
          unique (menu_id, name),
          unique (menu_id, night));
        create table portion (
          menu_id bigint not null,
          position integer not null,
          dinner integer not null,
          food text not null references food,
          grams grams not null,
          is_cooked_apart boolean not null,
          primary key (menu_id, position),
          unique (menu_id, dinner, food),
          foreign key (menu_id, dinner) references dinner on delete cascade);
        create table draw (
          menu_id bigint not null,
          position integer not null,
          dinner integer not null,
          portion integer not null,
          grams grams not null,
          is_reheated boolean not null,
          primary key (menu_id, position),
          foreign key (menu_id, dinner) references dinner on delete cascade,
          foreign key (menu_id, portion) references portion on delete cascade)
        """,
    ),
    // `nights` has a night or a null for each of the menu's dinners, in order of position. `bought`
    // has positions of draws, and `pinned` of dinners.
    db.step(
      "create_week",
      """
        create table week (
          id bigserial primary key,
          subscriber_id bigint not null references account,
          menu_id bigint not null references menu,
          starts_on date not null check (extract(isodow from starts_on) = 1),
          time_zone text not null,
          nights text[] not null,
          bought bigint[] not null default array[]::bigint[],
          skipped text[] not null default array[]::text[],
          pinned bigint[] not null default array[]::bigint[],
          unique (subscriber_id, starts_on));
        create index week_by_menu on week (menu_id)
        """,
    ),
    // Rule 2 in NOTES.md. A week follows a menu that has been published, such a menu has enough of
    // each portion, and it never changes. Routes refuse first, so only a bug gets as far as these.
    db_rules.always(
      "published_portion_is_enough",
      "portion",
      """
        exists (select 1 from menu where id = portion.menu_id and status = 'draft')
        or grams >= (select coalesce(sum(draw.grams), 0) from draw
          where draw.menu_id = portion.menu_id and draw.portion = portion.position)
        """,
    ),
    db_rules.on_update(
      "published_menu_is_final",
      "menu",
      "old.status = 'draft' or (new.status <> 'draft' and new.name = old.name)",
    ),
    db_rules.on_delete("only_a_draft_is_deleted", "menu", "old.status = 'draft'"),
    db_rules.on_insert("dinner_is_added_to_a_draft", "dinner", is_new_in_draft),
    db_rules.on_update("dinner_is_never_updated", "dinner", "false"),
    db_rules.on_delete("dinner_is_deleted_from_a_draft", "dinner", was_in_draft),
    db_rules.on_insert("portion_is_added_to_a_draft", "portion", is_new_in_draft),
    db_rules.on_update("portion_is_never_updated", "portion", "false"),
    db_rules.on_delete("portion_is_deleted_from_a_draft", "portion", was_in_draft),
    db_rules.on_insert("draw_is_added_to_a_draft", "draw", is_new_in_draft),
    db_rules.on_update("draw_is_never_updated", "draw", "false"),
    db_rules.on_delete("draw_is_deleted_from_a_draft", "draw", was_in_draft),
    db_rules.on_update("week_keeps_its_menu", "week", "new.menu_id = old.menu_id"),
    // With `db_rules.on_insert`, all who begin the same menu would take turns to commit. No lock is
    // needed, since a menu never becomes a draft again.
    db.step(
      "week_is_not_of_a_draft",
      """
        create function refuse_week_of_draft() returns trigger language plpgsql as $$ begin
          if exists (select 1 from menu where id = new.menu_id and status <> 'draft') then
            return null;
          end if;
          raise check_violation using constraint = 'week_is_not_of_a_draft';
        end $$;
        create trigger week_is_not_of_a_draft after insert on week
          for each row execute function refuse_week_of_draft()
        """,
    ),
    // "staff" isn't a Role, so this account's tokens never worked. One that was given up on mustn't
    // start to work now.
    db.step(
      "mend_first_admin_role",
      """
        update account set role = 'admin', token_hash = null where role = 'staff';
        alter table account add check (role in ('subscriber', 'planner', 'admin'))
        """,
    ),
    // `bought_for` has a night for each of `bought`. An older build that's still serving would save
    // a purchase without one, so the check refuses that.
    db.step(
      "add_week_bought_for",
      """
        alter table week add column bought_for text[] not null default array[]::text[];
        update week set bought_for = array(
          select coalesce(week.nights[draw.dinner + 1], dinner.night::text)
          from unnest(week.bought) with ordinality as purchase (draw, line)
          join draw on draw.menu_id = week.menu_id and draw.position = purchase.draw
          join dinner on dinner.menu_id = week.menu_id and dinner.position = draw.dinner
          order by purchase.line)
        where cardinality(bought) > 0;
        alter table week add constraint purchase_has_its_night
          check (cardinality(bought_for) = cardinality(bought))
        """,
    ),
    // Rule 9 in NOTES.md. `name_key` is from `names.key`. Foods that an older build added have
    // none, and may be twins.
    db.step("add_food_name_key", "alter table food add column name_key text unique"),
    // `stock` pairs the position of each portion that has a report with its figures.
    db.step("add_week_stock", "alter table week add column stock jsonb not null default '[]'"),
  ]
}

// These are part of the steps above, so never edit them. A deleted draft is gone by the commit.
const is_new_in_draft: Literal =
  "exists (select 1 from menu where id = new.menu_id and status = 'draft')"

const was_in_draft: Literal =
  "not exists (select 1 from menu where id = old.menu_id and status <> 'draft')"
