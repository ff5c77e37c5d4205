// The tables, and the rules that the database keeps whichever route writes to them.
import server/db
import server/db_rules
import server/idempotency_sql

pub type Migrations {}

// At startup the server runs any of these that it hasn't run before. To change a table, add a step
// at the end, and never edit one that has run.
pub Migrations is db.Schema {
  steps = [
    // Another app has another id, so neither starts on the other's database. Only change it if you
    // copy this project to begin a new app.
    db.app_id("4c780ce6287f60a5"),
    idempotency_sql.create_table,
    db.step(
      "create_account",
      """
        create table account (
          id bigserial primary key,
          name text not null,
          role text not null,
          token_hash bytea unique);
        insert into account (name, role) values ('admin', 'forester')
        """,
    ),
    db.step(
      "create_species",
      """
        create table species (
          id bigserial primary key,
          name text not null unique,
          seeds_per_tray integer not null,
          germination_days integer not null,
          tray_days integer not null,
          bag_days integer not null,
          germination_percent integer not null,
          tray_percent integer not null,
          bag_percent integer not null)
        """,
    ),
    db.step(
      "create_source",
      """
        create table source (
          id bigserial primary key,
          species_id bigint not null references species,
          origin text not null,
          min_elevation_m integer not null,
          max_elevation_m integer not null check (max_elevation_m >= min_elevation_m),
          unique (species_id, origin))
        """,
    ),
    db.step(
      "create_site",
      """
        create table site (
          id bigserial primary key,
          name text not null unique,
          elevation_m integer not null)
        """,
    ),
    db.step(
      "create_collection",
      """
        create table collection (
          id bigserial primary key,
          source_id bigint not null references source,
          collected_on date not null,
          seeds integer not null check (seeds > 0));
        create index collection_by_source on collection (source_id, id)
        """,
    ),
    db_rules.always(
      "seed_is_countable",
      "source",
      "(select coalesce(sum(seeds), 0) from collection where source_id = source.id) <= 1000000000",
      message: "a source can't have more than a billion seeds",
    ),
    db.step(
      "create_batch",
      """
        create table batch (
          id bigserial primary key,
          source_id bigint not null references source,
          sown_on date not null,
          trays integer not null check (trays > 0),
          seeds integer not null check (seeds > 0));
        create index batch_by_source on batch (source_id, id)
        """,
    ),
    db_rules.always(
      "sown_seed_was_collected",
      "source",
      """
        (select coalesce(sum(seeds), 0) from batch where source_id = source.id)
          <= (select coalesce(sum(seeds), 0) from collection where source_id = source.id)
        """,
      message: "more seed would be sown than was collected from that source",
    ),
    db.step(
      "create_season_and_need",
      """
        create table season (
          id bigserial primary key,
          name text not null unique,
          planting_starts date not null,
          planting_ends date not null check (planting_ends >= planting_starts));
        create table need (
          season_id bigint not null references season,
          site_id bigint not null references site,
          species_id bigint not null references species,
          plants integer not null check (plants > 0),
          priority integer not null,
          primary key (season_id, site_id, species_id))
        """,
    ),
    db.step(
      "create_entry",
      """
        create table entry (
          id bigserial primary key,
          batch_id bigint not null references batch,
          date date not null,
          kind text not null check (kind in ('sprouted', 'died', 'bagged', 'sampled', 'dispatched')),
          count integer not null check (count > 0 or (count = 0 and kind = 'sprouted')),
          place text check (place in ('trays', 'bags')),
          alive integer check (alive between 0 and count),
          site_id bigint references site,
          season_id bigint references season,
          check ((place is not null) = (kind in ('died', 'sampled'))),
          check ((alive is not null) = (kind = 'sampled')),
          check ((site_id is not null) = (kind = 'dispatched')),
          check ((season_id is not null) = (kind = 'dispatched')));
        create index entry_by_batch on entry (batch_id, date, id)
        """,
    ),

    // Five steps make up the rule on elevation. Together, they hold an entry's site_id to the range
    // of its batch's source when:
    // - the entry is added (dispatch_suits_site)
    // - its site changes or its count is raised (corrected_dispatch_suits_site)
    // - it moves to another batch (moved_dispatch_suits_site)
    // - its batch moves to another source (moved_batch_suits_sites)
    // - its kind changes (changed_kind_suits_site)
    // That covers forwardings too, whose site_id is where the plants went. Nothing is checked when
    // an elevation or a range changes, so a stored entry may be outside today's range.
    db_rules.on_insert(
      "dispatch_suits_site",
      "entry",
      """
        new.site_id is null or exists (
          select 1 from batch, source, site
          where batch.id = new.batch_id and source.id = batch.source_id and site.id = new.site_id
            and site.elevation_m between source.min_elevation_m and source.max_elevation_m)
        """,
      message: "that site is outside the elevation range of the batch's seed source",
    ),

    // A range may have changed since a dispatch, so this step doesn't judge a correction that keeps
    // the site and doesn't raise the count. changed_kind_suits_site still does, if the kind
    // changes.
    db_rules.on_update(
      "corrected_dispatch_suits_site",
      "entry",
      """
        new.site_id is null
          or (new.site_id is not distinct from old.site_id and new.count <= old.count)
          or exists (
            select 1 from batch, source, site
            where batch.id = new.batch_id and source.id = batch.source_id and site.id = new.site_id
              and site.elevation_m between source.min_elevation_m and source.max_elevation_m)
        """,
      message: "that site is outside the elevation range of the batch's seed source",
    ),
    db.step(
      "create_bench_space",
      """
        create table bench_space (
          is_only_row boolean primary key default true check (is_only_row),
          trays integer not null check (trays >= 0));
        insert into bench_space (trays) values (0)
        """,
    ),
    db.step(
      "index_dispatches",
      "create index entry_by_season on entry (season_id) where season_id is not null",
    ),

    // The routes check this too, and say what's wrong. So it has no message: a change that gets
    // this far has skipped that check, and fails with 500.
    db_rules.always(
      "books_add_up",
      "batch",
      """
        not exists (
          select 1 from (
            select date, kind, place, count,
              sum(case when kind = 'sprouted' then count else 0 end)
                over (order by date, id) as sprouted,
              sum(case when kind = 'sprouted' then count
                  when kind = 'bagged' or (kind = 'died' and place = 'trays') then -count
                  else 0 end)
                over (order by date, id) as in_trays,
              sum(case when kind = 'bagged' then count
                  when kind = 'dispatched' or (kind = 'died' and place = 'bags') then -count
                  else 0 end)
                over (order by date, id) as in_bags
            from entry where batch_id = batch.id) books
          where books.date < batch.sown_on or books.sprouted > batch.seeds
            or books.in_trays < 0 or books.in_bags < 0
            or (books.kind = 'sampled' and books.count
              > case when books.place = 'trays' then books.in_trays else books.in_bags end))
        """,
    ),

    // These two are part of the rule on elevation, at dispatch_suits_site. No route moves an entry
    // to another batch, or a batch to another source. They're for one that's added, since either
    // would change the range that a dispatch has to suit.
    db_rules.on_update(
      "moved_dispatch_suits_site",
      "entry",
      """
        new.site_id is null or new.batch_id = old.batch_id or exists (
          select 1 from batch, source, site
          where batch.id = new.batch_id and source.id = batch.source_id and site.id = new.site_id
            and site.elevation_m between source.min_elevation_m and source.max_elevation_m)
        """,
      message: "that site is outside the elevation range of the batch's seed source",
    ),
    db_rules.on_update(
      "moved_batch_suits_sites",
      "batch",
      """
        new.source_id = old.source_id or not exists (
          select 1 from entry, source, site
          where entry.batch_id = new.id and source.id = new.source_id and site.id = entry.site_id
            and site.elevation_m not between source.min_elevation_m and source.max_elevation_m)
        """,
      message: "the batch has gone to a site outside the elevation range of that seed source",
    ),
    db.step(
      "create_crew",
      """
        create table crew (
          season_id bigint primary key references season,
          plants_per_day integer check (plants_per_day between 1 and 1000000000),
          days_off date[] not null)
        """,
    ),

    // A forwarding's second site goes in site_id, so the rules on a dispatch's site cover it too.
    // entry_check4 and entry_check5 are Postgres's names for the last two checks of create_entry.
    db.step(
      "add_forwarded_entries",
      """
        alter table entry
          add column from_site_id bigint,
          drop constraint entry_kind_check,
          drop constraint entry_check4,
          drop constraint entry_check5,
          add constraint entry_kind_check check (
            kind in ('sprouted', 'died', 'bagged', 'sampled', 'dispatched', 'forwarded')) not valid,
          add constraint entry_check4
            check ((site_id is not null) = (kind in ('dispatched', 'forwarded'))) not valid,
          add constraint entry_check5
            check ((season_id is not null) = (kind in ('dispatched', 'forwarded'))) not valid,
          add constraint entry_from_site_id_check
            check ((from_site_id is not null) = (kind = 'forwarded')) not valid,
          add constraint entry_sites_differ check (from_site_id <> site_id) not valid,
          add constraint entry_from_site_id_fkey
            foreign key (from_site_id) references site not valid
        """,
    ),
    db.step(
      "validate_forwarded_entries",
      """
        alter table entry
          validate constraint entry_kind_check,
          validate constraint entry_check4,
          validate constraint entry_check5,
          validate constraint entry_from_site_id_check,
          validate constraint entry_sites_differ,
          validate constraint entry_from_site_id_fkey
        """,
    ),

    // Like books_add_up, this has no message, since the routes check it first.
    db_rules.always(
      "sites_hold_what_they_forward",
      "batch",
      """
        not exists (
          select 1 from (
            select sum(moved.plants)
              over (partition by entry.season_id, moved.site_id order by entry.date, entry.id) as held
            from entry
              cross join lateral (values (entry.site_id, entry.count), (entry.from_site_id, -entry.count))
                moved (site_id, plants)
            where entry.batch_id = batch.id and moved.site_id is not null) holdings
          where holdings.held < 0)
        """,
    ),

    // This is part of the rule on elevation, at dispatch_suits_site. A dispatch's count and a
    // forwarding's are of different plants, so a correction between those kinds sends new ones even
    // if corrected_dispatch_suits_site sees no more.
    db_rules.on_update(
      "changed_kind_suits_site",
      "entry",
      """
        new.site_id is null or new.kind = old.kind or exists (
          select 1 from batch, source, site
          where batch.id = new.batch_id and source.id = batch.source_id and site.id = new.site_id
            and site.elevation_m between source.min_elevation_m and source.max_elevation_m)
        """,
      message: "that site is outside the elevation range of the batch's seed source",
    ),
  ]
}
