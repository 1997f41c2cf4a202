// Migrations whose rules are no longer in force. Every database still runs them, in their places in
// database.stet's list, so they can't be changed. Today's rules are all in that file.
import server/db
import server/db_rules

// This is dropped, and `history_stops_at_the_handover` takes its place.
pub const history_goes_to_current_company: db.Step = db_rules.on_insert(
  "history_goes_to_current_company",
  "history",
  """
    exists (select 1 from offer where offer.id = new.offer_id and offer.completed_at = now())
      or not exists (
        select 1 from shop where shop.id = new.shop_id and shop.company_id <> new.company_id)
      and not exists (
        select 1 from resource
        where resource.id = new.resource_id and resource.company_id <> new.company_id)
    """,
)

// Its triggers remain, but `check_changes_of_company_by_offer_id` replaces their function.
pub const check_changes_of_company: db.Step = db.step(
  "check_changes_of_company",
  """
    create function check_change_of_company() returns trigger language plpgsql as $$
    declare
      offer_ids bigint[];
    begin
      if tg_table_name = 'shop' then
        offer_ids = array(
          select offer_id from history where shop_id = new.id and event = 'shop_left');
      else
        offer_ids = array(
          select offer_id from history where resource_id = new.id and event = 'resource_left');
      end if;

      if not exists (
        select 1 from offer
        where id = any(offer_ids) and completed_at = now()
          and seller_id = old.company_id and buyer_id = new.company_id
      ) then
        raise sqlstate '23R01' using constraint = tg_name;
      end if;

      return null;
    end $$;
    create constraint trigger shop_moves_only_in_its_handover after update on shop
      initially deferred for each row when (new.company_id <> old.company_id)
      execute function check_change_of_company();
    create constraint trigger resource_moves_only_in_its_handover after update on resource
      initially deferred for each row when (new.company_id <> old.company_id)
      execute function check_change_of_company()
    """,
)

// Its trigger remains, but `check_replacements_in_handovers` replaces the function.
pub const check_handovers: db.Step = db.step(
  "check_handovers",
  """
    create function check_handover() returns trigger language plpgsql as $$
    declare
      shops jsonb = new.contents -> 'shops';
      resources jsonb = new.contents -> 'resources';
    begin
      if new.completed_at <> now() then
        raise sqlstate '23R01' using constraint = 'handover_is_dated_now';
      end if;

      if array(
        select id from jsonb_to_recordset(shops) shown (id bigint, goes_to text)
        where goes_to = 'buyer' order by 1
      ) <> array(
        select (
          select id from shop where id = history.shop_id
            and company_id = new.buyer_id and branch_id = new.buyer_branch_id)
        from history where offer_id = new.id and event = 'shop_left' order by 1
      ) then
        raise sqlstate '23R01' using constraint = 'handover_moves_the_approved_shops';
      end if;

      if array(
        select id from jsonb_to_recordset(resources) shown (id bigint, goes_to text)
        where goes_to = 'buyer' order by 1
      ) <> array(
        select (
          select id from resource where id = history.resource_id and company_id = new.buyer_id)
        from history where offer_id = new.id and event = 'resource_left' order by 1
      ) then
        raise sqlstate '23R01' using constraint = 'handover_moves_the_approved_resources';
      end if;

      if exists (
        select 1 from jsonb_to_recordset(resources) shown (id bigint, kept_shop_ids bigint[])
        where (kept_shop_ids <@ array(select shop_id from link where resource_id = shown.id))
          is not true
      ) then
        raise sqlstate '23R01' using constraint = 'handover_keeps_the_approved_links';
      end if;

      if exists (
        select 1 from jsonb_to_recordset(shops) shown (id bigint, stays_open boolean)
        where stays_open is distinct from (select is_open from shop where shop.id = shown.id)
      ) then
        raise sqlstate '23R01' using constraint = 'handover_closes_the_approved_shops';
      end if;

      return null;
    end $$;
    create constraint trigger handover_is_as_approved after update on offer
      initially deferred for each row when (new.status = 'completed')
      execute function check_handover()
    """,
)

// Its trigger remains, but `check_staff_codes_by_their_index` replaces the function.
pub const check_staff_codes: db.Step = db.step(
  "check_staff_codes",
  """
    create function check_staff_code() returns trigger language plpgsql as $$
    begin
      if new.company_id = old.company_id or not exists (
        select 1 from resource where company_id = new.company_id and staff_code = old.staff_code
      ) then
        raise sqlstate '23R01' using constraint = tg_name;
      end if;

      return null;
    end $$;
    create constraint trigger staff_code_changes_only_on_a_clash after update on resource
      initially deferred for each row when (new.staff_code is distinct from old.staff_code)
      execute function check_staff_code()
    """,
)
