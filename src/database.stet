// The tables, and the rules that the database keeps whichever route writes to them.
import server/db
import server/db_rules
import server/idempotency_sql

pub type Migrations {}

// At startup the server runs any of these that it hasn't run before. To change a table, add a step
// at the end, and never edit one that has run.
pub Migrations is db.Schema {
  steps = [
    // Another app has another id, so neither starts on the other's database. Only change it if you
    // copy this project to begin a new app.
    db.app_id("c7f4c96bbf72b05d"),
    idempotency_sql.create_table,
    db.step(
      "create_account",
      """
        create table account (
          id bigserial primary key,
          name text not null,
          role text not null,
          token_hash bytea unique);
        insert into account (name, role) values ('admin', 'treasurer')
        """,
    ),
    db.step(
      "create_place_and_distance",
      """
        create table place (id bigserial primary key, name text not null unique);
        create table distance (
          from_id bigint not null references place,
          to_id bigint not null references place,
          since date not null,
          km numeric(5, 1) not null check (km > 0),
          minutes integer not null check (minutes >= 0),
          primary key (from_id, to_id, since),
          check (from_id < to_id))
        """,
    ),
    db.step(
      "create_competition_and_rates",
      """
        create table competition (id bigserial primary key, name text not null unique);
        create table fee_scale (
          competition_id bigint not null references competition,
          since date not null,
          referee numeric(7, 2) not null,
          linesman numeric(7, 2) not null,
          umpire numeric(7, 2) not null,
          sideline numeric(7, 2) not null,
          primary key (competition_id, since));
        create table mileage_rate (since date primary key, per_km numeric(7, 4) not null);
        create table home (
          official_id bigint not null references account,
          since date not null,
          place_id bigint not null references place,
          primary key (official_id, since))
        """,
    ),
    db.step(
      "create_fixture_and_appointment",
      """
        create table fixture (
          id bigserial primary key,
          competition_id bigint not null references competition,
          home_team text not null,
          away_team text not null,
          venue_id bigint not null references place,
          throw_in timestamptz not null,
          day date not null,
          status text not null default 'scheduled');
        create index fixture_by_time on fixture (throw_in, id);
        create table appointment (
          id bigserial primary key,
          fixture_id bigint not null references fixture,
          official_id bigint not null references account,
          duty text not null,
          venue_id bigint not null references place,
          throw_in timestamptz not null,
          day date not null,
          reason text,
          notice_at timestamptz,
          unique (official_id, id),
          check ((reason is null) = (notice_at is null)));
        create index appointment_by_fixture on appointment (fixture_id);
        create unique index one_referee on appointment (fixture_id)
          where duty = 'referee' and reason is null;
        create unique index one_match_at_a_time on appointment (official_id, throw_in)
          where reason is null
        """,
    ),
    db.step(
      "create_report",
      """
        create table report (
          fixture_id bigint not null references fixture,
          referee_id bigint not null references account,
          filed_at timestamptz not null default now(),
          home_goals integer not null,
          home_points integer not null,
          away_goals integer not null,
          away_points integer not null,
          remarks text not null,
          primary key (fixture_id, referee_id))
        """,
    ),
    db_rules.always(
      "report_is_by_the_referee",
      "report",
      """
        exists (
          select 1 from appointment
          where fixture_id = report.fixture_id and official_id = report.referee_id
            and duty = 'referee' and reason is null and throw_in <= report.filed_at)
        """,
      message: "The referee has reported on that match. If that was a mistake, delete the report.",
    ),
    db.step(
      "create_claim",
      """
        create table claim (
          id bigserial primary key,
          official_id bigint not null references account,
          month text not null,
          submitted_at timestamptz not null default now(),
          unique (official_id, id));
        create table claim_line (
          official_id bigint not null,
          claim_id bigint not null,
          number integer not null,
          day date not null,
          fixture_id bigint,
          teams text[] not null,
          fee numeric(7, 2) not null,
          km numeric(5, 1) not null,
          status text not null,
          primary key (official_id, claim_id, number),
          foreign key (official_id, claim_id) references claim (official_id, id),
          check (status <> 'matched' or fixture_id is not null));
        create index claim_line_by_claim on claim_line (claim_id);
        create unique index claimed_once on claim_line (official_id, day, fixture_id)
          where status = 'matched'
        """,
    ),
    db.step(
      "create_payment",
      """
        create table payment_run (
          id bigserial primary key,
          made_at timestamptz not null default now(),
          made_by bigint not null references account,
          total numeric(14, 2) not null);
        create table payment (
          run_id bigint not null references payment_run,
          official_id bigint not null references account,
          amount numeric(14, 2) not null check (amount > 0),
          primary key (run_id, official_id));
        create table payment_line (
          run_id bigint not null,
          official_id bigint not null,
          appointment_id bigint not null,
          fee numeric(14, 2) not null,
          travel numeric(14, 2) not null,
          primary key (run_id, official_id, appointment_id),
          foreign key (run_id, official_id) references payment,
          foreign key (official_id, appointment_id) references appointment (official_id, id));
        create index payment_line_by_appointment on payment_line (official_id, appointment_id)
        """,
    ),
    db_rules.always(
      "payment_adds_up",
      "payment",
      """
        amount = (
          select sum(fee + travel) from payment_line
          where run_id = payment.run_id and official_id = payment.official_id)
        """,
    ),
    db_rules.on_update("payment_line_is_final", "payment_line", "false"),
    db_rules.on_delete("payment_line_is_kept", "payment_line", "false"),
    db_rules.always(
      "run_adds_up",
      "payment_run",
      "total = (select sum(amount) from payment where run_id = payment_run.id)",
    ),
    db_rules.on_update("run_is_final", "payment_run", "false"),
    db_rules.on_update("payment_is_final", "payment", "false"),

    // The sums alone would let in a line whose fee and travel cancel out. `now()` is when the
    // transaction began, so it's only the run's time in the transaction that made the run.
    db_rules.on_insert(
      "payment_line_comes_with_its_run",
      "payment_line",
      "exists (select 1 from payment_run where id = new.run_id and made_at = now())",
    ),

    // The ledger's claims trust the facts that it's given, so these look at the facts themselves.
    // A line that only takes money back needs nothing.
    db_rules.on_insert(
      "pay_needs_a_claim",
      "payment_line",
      """
        (new.fee <= 0 and new.travel <= 0) or exists (
          select 1 from appointment
          join claim_line on claim_line.official_id = appointment.official_id
            and claim_line.day = appointment.day and claim_line.fixture_id = appointment.fixture_id
          where appointment.id = new.appointment_id and claim_line.status = 'matched')
        """,
    ),
    db_rules.on_insert(
      "fee_needs_a_played_match",
      "payment_line",
      """
        new.fee <= 0 or exists (
          select 1 from appointment
          where id = new.appointment_id and reason is null and (duty <> 'referee' or exists (
            select 1 from report
            where fixture_id = appointment.fixture_id and referee_id = appointment.official_id)))
        """,
    ),
    db_rules.on_update("claim_line_is_final", "claim_line", "false"),
    db_rules.on_delete("claim_line_is_kept", "claim_line", "false"),

    // With one_match_at_a_time, this leaves an official one fee to earn for a fixture.
    db_rules.always(
      "appointment_follows_its_fixture",
      "appointment",
      """
        reason is not null or exists (
          select 1 from fixture
          where id = appointment.fixture_id and status = 'scheduled'
            and (venue_id, throw_in, day)
              = (appointment.venue_id, appointment.throw_in, appointment.day))
        """,
    ),
    db.step(
      "index_claim_by_time",
      "create index concurrently if not exists claim_by_time on claim (submitted_at, id)",
    ),
    db.step(
      "create_ruling",
      """
        create table ruling (
          id bigserial primary key,
          official_id bigint not null references account,
          day date not null,
          made_by bigint not null references account,
          made_at timestamptz not null default now(),
          kind text not null,
          note text not null,
          km numeric(5, 1),
          expenses numeric(5, 2),
          home_id bigint references place,
          ground_ids bigint[] not null,
          check (made_by <> official_id),
          check (case kind
            when 'allow' then num_nulls(km, home_id) = 0 and cardinality(ground_ids) > 0
            else num_nonnulls(km, expenses, home_id) = 0 and cardinality(ground_ids) = 0 end));
        create index ruling_by_day on ruling (official_id, day, id)
        """,
    ),
    db_rules.on_update("ruling_is_final", "ruling", "false"),
    db_rules.on_delete("ruling_is_kept", "ruling", "false"),

    // Only the ledger can tell that an allowance has lapsed, since that takes the day's journey.
    db_rules.on_insert(
      "travel_waits_for_a_query",
      "payment_line",
      """
        new.travel <= 0 or 'query' is distinct from (
          select ruling.kind from appointment
          join ruling on ruling.official_id = appointment.official_id
            and ruling.day = appointment.day
          where appointment.id = new.appointment_id order by ruling.id desc limit 1)
        """,
    ),
    db.step(
      "add_run_competition",
      "alter table payment_run add column competition_id bigint references competition",
    ),

    // This is checked at the commit, and a run can't gain a line after that.
    db_rules.on_insert(
      "run_keeps_to_its_competition",
      "payment_run",
      """
        new.competition_id is null or not exists (
          select 1 from payment_line
          join appointment on appointment.id = payment_line.appointment_id
          join fixture on fixture.id = appointment.fixture_id
          where payment_line.run_id = new.id and (payment_line.fee > 0 or payment_line.travel > 0)
            and fixture.competition_id <> new.competition_id)
        """,
    ),

    // A report that was filed late would otherwise pass for the replay's.
    db_rules.on_update(
      "reported_match_is_not_replayed",
      "fixture",
      "new.day <= old.day or not exists (select 1 from report where fixture_id = new.id)",
      message: "The referee has reported on that match. If that was a mistake, delete the report.",
    ),
  ]
}
