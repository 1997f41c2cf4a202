// The tables, and the rules that the database keeps whichever route writes to them. The rules in
// this file are in force, and those that have been replaced or dropped are in superseded.stet.
//
// Each table's keys and simple checks are in the steps that create it or add its columns. These
// steps have the other rules:
// - account: account_stays_with_its_party.
// - shop: open_shop_is_equipped.
// - resource: only_active_resources_serve, compare_serials_without_hyphens,
//   index_staff_codes_by_code and check_staff_codes_by_their_index.
// - offer: offer_begins_unapproved, offer_keeps_its_parties, new_contents_are_a_new_revision,
//   revision_undoes_approvals, approvals_come_in_turn, approvers_belong_to_their_parties,
//   approval_keeps_its_issuer, replacements_stay_as_approved and ended_offer_is_final.
// - A handover: shop_moves_by_completed_offer, check_changes_of_company_by_offer_id and
//   check_replacements_in_handovers.
// - history: history_is_final, history_is_kept and history_stops_at_the_handover.
//
// The `check_` steps define triggers' functions of our own, so that only a handover pays for them.
// As db_rules, they would slow every write to the tables that they read. They only rely on rows
// that the transaction has itself changed, so overlapping ones can't break them. They raise
// db_rules' SQLSTATE, so that a caller gets 500 for the server's mistake, and not 400.
import server/db
import server/db_rules
import server/idempotency_sql
import ./superseded

pub type Migrations {}

// At startup the server runs any of these that it hasn't run before. To change a table, add a step
// at the end, and never edit one that has run. If it replaces a rule, move the old step to
// superseded.stet, and keep its place in this list.
pub Migrations is db.Schema {
  steps = [
    db.app_id("fce09324fd5a6bc6"),
    idempotency_sql.create_table,
    db.step(
      "create_company",
      "create table company (id bigserial primary key, name text not null unique)",
    ),
    db.step(
      "create_account",
      """
        create table account (
          id bigserial primary key,
          name text not null,
          role text not null check (role in ('company', 'network')),
          company_id bigint references company,
          token_hash bytea unique,
          check ((role = 'company') = (company_id is not null)));
        insert into account (name, role) values ('admin', 'network')
        """,
    ),
    // A key that has company_id in it keeps both of its rows in one company.
    db.step(
      "create_branch_and_shop",
      """
        create table branch (
          id bigserial primary key,
          company_id bigint not null references company,
          name text not null,
          unique (company_id, id));
        create table shop (
          id bigserial primary key,
          company_id bigint not null references company,
          name text not null,
          branch_id bigint not null,
          is_open boolean not null default false,
          unique (company_id, id),
          foreign key (company_id, branch_id) references branch (company_id, id));
        create index shop_by_branch on shop (branch_id, id)
        """,
    ),
    db.step(
      "create_history",
      """
        create table history (
          id bigserial primary key,
          recorded_at timestamptz not null default now(),
          company_id bigint not null references company,
          account_id bigint not null references account,
          event text not null,
          summary text not null,
          shop_id bigint references shop);
        create index history_by_company on history (company_id, id);
        create index history_by_shop on history (shop_id, id)
        """,
    ),
    db_rules.on_update("history_is_final", "history", "false"),
    db_rules.on_delete("history_is_kept", "history", "false"),
    // `index_staff_codes_by_code` later swaps the columns of staff_code_is_unique.
    db.step(
      "create_resource",
      """
        create table resource (
          id bigserial primary key,
          company_id bigint not null references company,
          kind text not null check (kind in ('attendant', 'device')),
          name text not null,
          staff_code integer check (staff_code between 1 and 999999),
          serial text unique,
          is_active boolean not null default true,
          unique (company_id, id),
          constraint staff_code_is_unique unique (company_id, staff_code),
          check ((kind = 'attendant') = (staff_code is not null)),
          check ((kind = 'device') = (serial is not null)));
        alter table history add column resource_id bigint references resource;
        create index history_by_resource on history (resource_id, id)
        """,
    ),
    // The keys wait for the commit, so that a shop, its resources and their links can change
    // company together.
    db.step(
      "create_link",
      """
        create table link (
          company_id bigint not null,
          shop_id bigint not null,
          resource_id bigint not null,
          primary key (shop_id, resource_id),
          constraint link_is_in_shops_company foreign key (company_id, shop_id)
            references shop (company_id, id) deferrable initially deferred,
          constraint link_is_in_resources_company foreign key (company_id, resource_id)
            references resource (company_id, id) deferrable initially deferred);
        create index link_by_resource on link (resource_id, shop_id)
        """,
    ),
    db_rules.always(
      "only_active_resources_serve",
      "resource",
      "is_active or not exists (select 1 from link where link.resource_id = resource.id)",
    ),
    db_rules.always(
      "open_shop_is_equipped",
      "shop",
      """
        not is_open or 2 = (
          select count(distinct resource.kind)
          from link join resource on resource.id = link.resource_id
          where link.shop_id = shop.id)
        """,
    ),
    db.step(
      "create_offer",
      """
        create table offer (
          id bigserial primary key,
          seller_id bigint not null references company,
          buyer_id bigint not null references company,
          contents jsonb not null,
          check (seller_id <> buyer_id));
        create index offer_by_seller on offer (seller_id, id);
        create index offer_by_buyer on offer (buyer_id, id);
        alter table shop add column offer_id bigint references offer;
        create index shop_by_offer on shop (offer_id);
        alter table history add column offer_id bigint references offer;
        create index history_by_offer on history (offer_id, id)
        """,
    ),
    db.step(
      "add_approvals",
      """
        alter table offer
          add column status text not null default 'awaiting_seller',
          add column revision bigint not null default 1,
          add column seller_approved_by bigint references account,
          add column buyer_approved_by bigint references account,
          add column network_approved_by bigint references account,
          add column buyer_branch_id bigint,
          add foreign key (buyer_id, buyer_branch_id) references branch (company_id, id),
          add check ((buyer_approved_by is null) = (buyer_branch_id is null)),
          add constraint status_follows_approvals check (status = 'canceled' or status = case
            when seller_approved_by is null then 'awaiting_seller'
            when buyer_approved_by is null then 'awaiting_buyer'
            when network_approved_by is null then 'awaiting_network'
            else 'completed' end)
        """,
    ),
    db_rules.on_update(
      "ended_offer_is_final",
      "offer",
      "old.status not in ('completed', 'canceled')",
    ),
    db_rules.on_update(
      "revision_undoes_approvals",
      "offer",
      """
        new.contents = old.contents
          or num_nonnulls(new.seller_approved_by, new.buyer_approved_by, new.network_approved_by) = 0
        """,
    ),
    db.step(
      "add_handover",
      """
        alter table offer
          add column completed_at timestamptz,
          add column renumbered jsonb not null default '[]',
          add check ((status = 'completed') = (completed_at is not null))
        """,
    ),
    db_rules.on_update(
      "shop_moves_by_completed_offer",
      "shop",
      """
        new.company_id = old.company_id or exists (
          select 1 from offer
          where offer.id = old.offer_id and offer.status = 'completed'
            and offer.seller_id = old.company_id and offer.buyer_id = new.company_id)
        """,
    ),
    superseded.history_goes_to_current_company,
    db_rules.on_update(
      "account_stays_with_its_party",
      "account",
      "new.company_id is not distinct from old.company_id",
    ),
    db_rules.on_insert(
      "offer_begins_unapproved",
      "offer",
      "num_nonnulls(new.seller_approved_by, new.buyer_approved_by, new.network_approved_by) = 0",
    ),
    db_rules.on_update(
      "offer_keeps_its_parties",
      "offer",
      "new.seller_id = old.seller_id and new.buyer_id = old.buyer_id",
    ),
    // An approval names the revision that was read, so a number never stands for two documents.
    db_rules.on_update(
      "new_contents_are_a_new_revision",
      "offer",
      "new.revision > old.revision or new.revision = old.revision and new.contents = old.contents",
    ),
    db_rules.on_update(
      "approvers_belong_to_their_parties",
      "offer",
      """
        (new.seller_approved_by is null or exists (
          select 1 from account
          where account.id = new.seller_approved_by and account.company_id = new.seller_id))
        and (new.buyer_approved_by is null or exists (
          select 1 from account
          where account.id = new.buyer_approved_by and account.company_id = new.buyer_id))
        and (new.network_approved_by is null or exists (
          select 1 from account
          where account.id = new.network_approved_by and account.role = 'network'))
        """,
    ),
    // An update may undo every approval. Otherwise it can only add the one whose turn it is.
    db_rules.on_update(
      "approvals_come_in_turn",
      "offer",
      """
        num_nonnulls(new.seller_approved_by, new.buyer_approved_by, new.network_approved_by) = 0
          or (old.status = 'awaiting_seller'
            or new.seller_approved_by is not distinct from old.seller_approved_by)
          and (old.status = 'awaiting_buyer'
            or new.buyer_approved_by is not distinct from old.buyer_approved_by
              and new.buyer_branch_id is not distinct from old.buyer_branch_id)
          and (old.status = 'awaiting_network'
            or new.network_approved_by is not distinct from old.network_approved_by)
        """,
    ),
    superseded.check_changes_of_company,
    superseded.check_handovers,
    superseded.check_staff_codes,
    // A company gets no entry about another's rows, except that a handover may tell the seller that
    // they've left it.
    db_rules.on_insert(
      "history_stops_at_the_handover",
      "history",
      """
        not exists (
            select 1 from shop where shop.id = new.shop_id and shop.company_id <> new.company_id)
          and not exists (
            select 1 from resource
            where resource.id = new.resource_id and resource.company_id <> new.company_id)
          or new.event in ('shop_left', 'resource_left', 'unlinked') and exists (
            select 1 from offer
            where offer.id = new.offer_id and offer.completed_at = now()
              and offer.seller_id = new.company_id)
        """,
    ),
    db_rules.drop("history_goes_to_current_company"),
    // An entry gets its id before it's committed, so it can turn up behind a later one. An id is
    // settled once nothing more can turn up at or below it.
    //
    // Before a transaction takes any ids, it marks the highest that's committed, which its own will
    // be above. The mark is a shared advisory lock, since others can see that at once, it ends with
    // the transaction, and nobody waits for it. Its key is the id plus an arbitrary offset, to keep
    // it apart from other locks. A statement's snapshot is taken before it reads pg_locks, so the
    // writer of any id up to max(id) has either ended or still has its mark there.
    db.step(
      "mark_unsettled_history",
      """
        create function mark_unsettled_history() returns trigger language plpgsql as $$
        begin
          perform pg_advisory_xact_lock_shared(
            7400000000000000000 + (select coalesce(max(id), 0) from history));
          return null;
        end $$;
        create trigger history_is_marked_before_it_gets_ids before insert on history
          for each statement execute function mark_unsettled_history();
        create function last_settled_history_id() returns bigint language sql as $$
          select least(
            (select coalesce(max(id), 0) from history),
            (select min(key) - 7400000000000000000
              from (
                select (classid::bigint << 32) | objid::bigint as key from pg_locks
                where locktype = 'advisory'
                  and database = (select oid from pg_database where datname = current_database())
              ) held
              where key >= 7400000000000000000))
        $$
        """,
    ),
    // Earlier tokens count as account 1's. So do earlier approvals, which bar nobody. An older
    // build would issue tokens in the last issuer's name, so it mustn't start.
    db.step(
      "add_issuers_of_tokens",
      """
        alter table account
          add column token_issued_by bigint default 1 references account,
          add constraint token_has_an_issuer check (token_hash is null or token_issued_by is not null);
        alter table account alter column token_issued_by drop default
        """,
    ).block_rollback(),
    db.step(
      "add_issuers_of_approvals",
      """
        alter table offer
          add column seller_token_issued_by bigint references account,
          add column buyer_token_issued_by bigint references account,
          add constraint issuer_does_not_complete_the_sale check (network_approved_by = 1
            or network_approved_by not in (seller_token_issued_by, buyer_token_issued_by))
        """,
    ),
    // A new approval says who issued its token, and that stays for as long as the approval does.
    db_rules.on_update(
      "approval_keeps_its_issuer",
      "offer",
      """
        (new.seller_approved_by is null or case
          when old.seller_approved_by is null then new.seller_token_issued_by is not null
          else new.seller_token_issued_by is not distinct from old.seller_token_issued_by end)
        and (new.buyer_approved_by is null or case
          when old.buyer_approved_by is null then new.buyer_token_issued_by is not null
          else new.buyer_token_issued_by is not distinct from old.buyer_token_issued_by end)
        """,
    ),
    // Some handsets were already registered twice, with different hyphens. The first of each holds
    // the serial, since a device is never deleted, and the key leaves out the others.
    db.step(
      "compare_serials_without_hyphens",
      """
        alter table resource add column is_old_duplicate boolean not null default false;
        update resource set is_old_duplicate = true where id in (
          select id from (
            select id, row_number() over (partition by replace(serial, '-', '') order by id) as nth
            from resource where serial is not null
          ) devices where nth > 1);
        create unique index handset_is_registered_once on resource (replace(serial, '-', ''))
          where serial is not null and not is_old_duplicate
        """,
    ),
    // An older build would neither show an offer's replacements nor clear them in a revision, so it
    // mustn't start.
    db.step(
      "add_replacements",
      """
        alter table offer
          add column seller_replacements jsonb not null default '[]',
          add column buyer_replacements jsonb not null default '[]',
          add constraint buyer_names_replacements_as_it_approves
            check (buyer_approved_by is not null or buyer_replacements = '[]')
        """,
    ).block_rollback(),
    db_rules.on_update(
      "replacements_stay_as_approved",
      "offer",
      """
        (new.seller_replacements = old.seller_replacements
          or new.revision > old.revision and new.seller_approved_by is null)
        and (new.buyer_replacements = old.buyer_replacements
          or old.buyer_approved_by is null or new.buyer_approved_by is null)
        """,
    ),
    // This is the whole check of a handover against its offer. The trigger handover_is_as_approved
    // runs it at the commit that completes one. An offer's contents leave out its replacements, so
    // the check of which shops are open counts those itself. The links that an offer cuts need no
    // check, since their ends are now in different companies.
    db.step(
      "check_replacements_in_handovers",
      """
        create or replace function check_handover() returns trigger language plpgsql as $$
        declare
          shops jsonb = new.contents -> 'shops';
          resources jsonb = new.contents -> 'resources';
          replacements jsonb = new.seller_replacements || new.buyer_replacements;
          kinds_given jsonb = (
            select jsonb_object_agg(shop_id, kinds) from (
              select shop_id, jsonb_agg(kind) as kinds
              from jsonb_to_recordset(replacements) named (shop_id bigint, kind text) group by 1
            ) by_shop);
        begin
          if new.completed_at <> now() then
            raise sqlstate '23R01' using constraint = 'handover_is_dated_now';
          end if;

          if array(
            select id from jsonb_to_recordset(shops) shown (id bigint, goes_to text)
            where goes_to = 'buyer' order by 1
          ) <> array(
            select (
              select id from shop where id = history.shop_id
                and company_id = new.buyer_id and branch_id = new.buyer_branch_id)
            from history where offer_id = new.id and event = 'shop_left' order by 1
          ) then
            raise sqlstate '23R01' using constraint = 'handover_moves_the_approved_shops';
          end if;

          if array(
            select id from jsonb_to_recordset(resources) shown (id bigint, goes_to text)
            where goes_to = 'buyer' order by 1
          ) <> array(
            select (
              select id from resource where id = history.resource_id and company_id = new.buyer_id)
            from history where offer_id = new.id and event = 'resource_left' order by 1
          ) then
            raise sqlstate '23R01' using constraint = 'handover_moves_the_approved_resources';
          end if;

          if exists (
            select 1 from jsonb_to_recordset(resources) shown (id bigint, kept_shop_ids bigint[])
            where (kept_shop_ids <@ array(select shop_id from link where resource_id = shown.id))
              is not true
          ) then
            raise sqlstate '23R01' using constraint = 'handover_keeps_the_approved_links';
          end if;

          if exists (
            select 1
            from jsonb_to_recordset(replacements) named (shop_id bigint, resource_id bigint, kind text)
            where kind is distinct from (
              select resource.kind from link join resource on resource.id = link.resource_id
              where link.shop_id = named.shop_id and link.resource_id = named.resource_id)
          ) then
            raise sqlstate '23R01' using constraint = 'handover_makes_the_approved_links';
          end if;

          if exists (
            select shop_id, resource_id from link where shop_id = any(array(
              select id from jsonb_to_recordset(shops) shown (id bigint, goes_to text)
              where goes_to = 'buyer'))
            except select unnest(kept_shop_ids), id
              from jsonb_to_recordset(resources) shown (id bigint, kept_shop_ids bigint[])
            except select *
              from jsonb_to_recordset(new.buyer_replacements) named (shop_id bigint, resource_id bigint)
          ) then
            raise sqlstate '23R01' using constraint = 'handover_gives_sold_shops_no_other_links';
          end if;

          if exists (
            select 1 from jsonb_to_recordset(shops) shown (id bigint, was_open boolean, needs jsonb)
            where (was_open and needs <@ coalesce(kinds_given -> shown.id::text, '[]'))
              is distinct from (select is_open from shop where shop.id = shown.id)
          ) then
            raise sqlstate '23R01' using constraint = 'handover_closes_the_approved_shops';
          end if;

          return null;
        end $$
        """,
    ),
    // Postgres takes a company that it hasn't analyzed to have one row, so any index that begins
    // with company_id looks as good as the right one. With two of those, a handover could read all
    // of the buyer's rows to check each link's key. So give a table only the one, on company_id and
    // id.
    db.step(
      "index_staff_codes_by_code",
      """
        alter table resource
          drop constraint staff_code_is_unique,
          add constraint staff_code_is_unique unique (staff_code, company_id)
        """,
    ),
    // A staff code changes only as its attendant changes company, and only if someone there has it.
    // The trigger staff_code_changes_only_on_a_clash runs this at the commit, for each that has
    // changed. With a plain `company_id =`, Postgres could go by the company's index instead.
    db.step(
      "check_staff_codes_by_their_index",
      """
        create or replace function check_staff_code() returns trigger language plpgsql as $$
        begin
          if new.company_id = old.company_id or not exists (
            select 1 from (
              select staff_code, company_id from resource
              where (staff_code, company_id) >= (old.staff_code, new.company_id)
              order by staff_code, company_id limit 1
            ) nearest where staff_code = old.staff_code and company_id = new.company_id
          ) then
            raise sqlstate '23R01' using constraint = tg_name;
          end if;

          return null;
        end $$
        """,
    ),
    // If a few attendants had most of the network's links, Postgres would expect as many of every
    // other, and read the whole table for each one in a sale. This has it expect two.
    db.step(
      "expect_few_links_of_a_resource",
      "alter table link alter column resource_id set (n_distinct = -0.5); analyze link",
    ),
    // A row changes company only in the transaction that completes an offer which names it. The
    // triggers shop_moves_only_in_its_handover and resource_moves_only_in_its_handover run this at
    // the commit, for each row that has. Reading a large offer again for each would be far too
    // slow. So this looks for the row in the offer's history, and `check_handover` compares that
    // history with the offer, once. The `coalesce` keeps it from going through all of a party's
    // offers.
    db.step(
      "check_changes_of_company_by_offer_id",
      """
        create or replace function check_change_of_company() returns trigger language plpgsql as $$
        declare
          offer_ids bigint[];
        begin
          if tg_table_name = 'shop' then
            offer_ids = array(
              select offer_id from history where shop_id = new.id and event = 'shop_left');
          else
            offer_ids = array(
              select offer_id from history where resource_id = new.id and event = 'resource_left');
          end if;

          if not exists (
            select 1 from offer
            where id = any(offer_ids) and completed_at = now()
              and coalesce(seller_id = old.company_id and buyer_id = new.company_id, false)
          ) then
            raise sqlstate '23R01' using constraint = tg_name;
          end if;

          return null;
        end $$
        """,
    ),
    // An older build would give account 1 another, so it mustn't start.
    db.step("revoke_token_of_account_1", "update account set token_hash = null where id = 1")
      .block_rollback(),
    // This locks a row, since revoking a member of staff may need more companies than Postgres has
    // room for advisory locks. An older build takes those, so it mustn't start.
    db.step(
      "lock_companies_by_row",
      """
        create function lock_company(company_id bigint) returns void language plpgsql as $$
        begin
          if current_setting('transaction_read_only') = 'off' then
            perform from company where id = company_id for no key update;
          end if;
        end $$
        """,
    ).block_rollback(),
  ]
}
