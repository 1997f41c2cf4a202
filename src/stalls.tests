// Holds a write up before its commit, since nothing takes time in a scene.
import sql
import tasks
import server/scenarios { Call, wait }
import server/test_db
import ./scenes { before_commit, run_sql }

const stalling: List<Sql> = [
  "create sequence stalled",
  """
    create function stall() returns trigger language plpgsql as $$
    begin
      if nextval('stalled') = 1 then perform pg_advisory_xact_lock(1); end if;
      return null;
    end $$
    """,
]

// A write is stalled just after it has added to the history, or after its first change of any kind.
pub type Point = history | any_change

fn Point.triggers(self) -> List<Sql> {
  tables: List<Sql> = match self {
    :history => ["history"]
    :any_change => ["company", "account", "branch", "shop", "resource", "link", "offer", "history"]
  }

  tables.map(name => trigger_on(name))
}

fn trigger_on(name: Sql) -> Sql {
  "create trigger stall after insert or update or delete on {name} execute function stall()"
}

// Sends a write, and stalls it at that point until `meanwhile` returns.
pub fn while_stalled<T: Owned>(write: Call, point: Point, meanwhile: concurrent fn() -> T) -> T {
  run_sql(stalling + point.triggers())
  (status, result) = tasks.all(
    () => {
      wait(100ms)
      write.send().status()
    },
    () => before_commit(["select pg_advisory_xact_lock(1)"], () => {
      wait(500ms)
      expect test_db.rows("select is_called from stalled") == [[some("t")]]
      meanwhile()
    }),
  )

  expect status is 200 | 201 | 204
  result
}
