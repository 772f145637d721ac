// Today's server opens a register that an earlier release wrote.
import keys
import sql
import server/db { Schema }
import server/scenarios
import server/test_db
import ./database
import ./main
import ./scene { is_refused_by }

with scenarios
with Keys, keys.KeyChecks = scene.fake_keys()

// Each earlier release that changed the database, and how many migrations there were by then. The
// headings in database.stet show what each one added.
table Release  | step_count: Size {
  first        | 13
  object_rules | 19
  one_token    | 20
  measurements | 21
}

// The database starts with that release's tables and these rows, and the server migrates it.
fn with_server_upgraded_from(release: Release, rows: Sql, f: fn()) {
  steps = database.Migrations.steps[..release.step_count]
  test_db.run(main.main, steps, inserts: [rows], f)
}

test "the rules about objects can be added to a register that's in use" {
  rows: Sql = """
    insert into account (name, role) values ('ann', 'searcher'), ('bo', 'searcher');
    insert into object values (1, array['jet'], 5, 6, 2, array[3, 2]);
    insert into fragment values
      (1, 1, 3, '', array['jet', 'glass'], 0, 6, 1), (2, 1, 2, '', array['jet'], 5, 9, 1);
    insert into fit values (1, 1, 1, 2, 1, 'confirmed', 2, now(), 1, now())
    """
  with_server_upgraded_from(:first, rows, () => {
    expect scene.ids(scene.officer().get("/objects?shared=true")) == [1]
    expect is_refused_by("object_sums_up_its_fragments", "update object set holder_ids = array[2]")
    expect scene.withdraw(scene.officer(), 1).status() == 200 and scene.object_ids() == [1, 2]
  })
}

test "a token that an earlier release issued for the first officer is ended, and no other" {
  rows: Sql = """
    update account set token_hash = sha256('a stored token for account 1');
    insert into account (name, role, token_hash) values ('flo', 'officer', sha256('the token of flo'))
    """
  with_server_upgraded_from(:object_rules, rows, () => {
    expect scene.with_token("first officer", "a stored token for account 1").get("/me").status()
      == 401
    expect scene.with_token("flo", "the token of flo").get("/me").int_at("id") == 2
    expect scene.officer().get("/me").int_at("id") == 1
  })
}

test "edges that were recorded before measurements start unmeasured, and can be measured" {
  rows: Sql = """
    insert into account (name, role) values ('ann', 'searcher');
    with added as (insert into object values (1, array['jet'], 0, 9, 1, array[2]))
    insert into fragment values (1, 1, 2, '', array['jet'], 0, 9, 2)
    """
  with_server_upgraded_from(:one_token, rows, () => {
    expect scene.measure(scene.officer(), (1, 2), 40, 6).status() == 204
    expect scene.officer().get("/fragments/1/edges").json_at("items")
      == `[{"edge":1},{"edge":2,"length_mm":40,"thickness_mm":6}]`
  })
}

test "a fragment from an earlier release is its holder's to redate, unless it's shared" {
  rows: Sql = """
    insert into account (name, role, token_hash)
      values ('ann', 'searcher', sha256('the token of ann')), ('bo', 'searcher', null);
    with objects as (
        insert into object values (1, array['jet'], 0, 9, 2, array[2, 3]), (3, array['jet'], 0, 9, 1, array[2])),
      fits as (insert into fit values (1, 1, 1, 2, 1, 'confirmed', 2, now(), 1, now()))
    insert into fragment values
      (1, 1, 2, '', array['jet'], 0, 9, 1), (2, 1, 3, '', array['jet'], 0, 9, 1), (3, 3, 2, '', array['jet'], 0, 9, 1)
    """
  with_server_upgraded_from(:measurements, rows, () => {
    (ann, body) = (scene.with_token("ann", "the token of ann"), `{"attribution":{"latest_year":5}}`)
    expect [1, 3].map(id => ann.patch("/fragments/{id}", body).status()) == [403, 200]
  })
}

test "a token from before the record still works, and isn't listed" {
  rows: Sql = """
    insert into account (name, role, token_hash) values ('flo', 'officer', sha256('the token of flo'))
    """
  with_server_upgraded_from(:measurements, rows, () => {
    flo = scene.with_token("flo", "the token of flo")
    expect scene.ids(flo.get("/token_issues")) == []
    expect flo.post("/accounts/2/token", "").status() == 201
    expect scene.ids(scene.officer().get("/token_issues"), "issued_by") == [2]
  })
}
