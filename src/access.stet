// Who is calling, and which rows they may reach. A statement takes each table from one of these
// functions, and those for the forester's tables need a forester, so a handler can't forget that.

import json { Json }
import keys
import sql { Row }
import server/auth
import server/http { SignedIn, Staff }
import server/row_ids
import server/tables

// ## Callers
pub type Worker = SignedIn<Text>  // A forester can do all that a worker can.
pub type Forester = Staff<Text>

// In order of rank, since the library knows a role by its number.
pub type Role = worker | forester
pub Role is Json
pub Role is Row

// The first migration adds this account, which is a forester.
const admin_id: Str = "1"

data TokenOwner is Row { id: Int, role: Role }

// The admin's token is a setting. Every other is stored, as its hash.
pub fn sign_in(request: http.SignInRequest, admin_token: keys.Key) -> auth.SignIn<Text> {
  proof = auth.verify_key("ADMIN_TOKEN", request.bearer(), admin_token) catch e {
    return auth.key_unavailable(e)
  }

  if proof is not none {
    return auth.by_proof_lookup(proof, _ => :found(copy admin_id, Int(Role.forester)))
  }

  auth.by_hash(request.bearer(), hash => {
    owner = Accounts.whole().find_by_token<TokenOwner>("token_hash", hash) else return :unknown
    :found("{owner.id}", Int(owner.role))
  })
}

// ## Tables
// There is one nursery, so its records have no owner, and everyone who is signed in reads them.

pub type Accounts {}
Accounts is tables.Shared { name = "account" }

pub fn accounts_for(_: Forester) -> sql.Writable<Accounts, sql.Everyone> { Accounts.rows() }

pub type AllSpecies {}
AllSpecies is tables.Shared { name = "species" }

// This allows an `Id<AllSpecies>`. A change that replies with a row's text needs one, so that the
// reply isn't repeated after the row has been deleted.
pub AllSpecies is row_ids.Table {
  Key = Int
  fn column() -> row_ids.Column { AllSpecies.whole().ids_in("id") }
}

pub fn species() -> sql.Rows<AllSpecies> { AllSpecies.rows().read_only() }
pub fn species_for(_: Forester) -> sql.Writable<AllSpecies, sql.Everyone> { AllSpecies.rows() }

pub type Sources {}
Sources is tables.Shared { name = "source" }

pub Sources is row_ids.Table {
  Key = Int
  fn column() -> row_ids.Column { Sources.whole().ids_in("id") }
}

pub fn sources() -> sql.Rows<Sources> { Sources.rows().read_only() }
pub fn sources_for(_: Forester) -> sql.Writable<Sources, sql.Everyone> { Sources.rows() }

pub type Sites {}
Sites is tables.Shared { name = "site" }

pub Sites is row_ids.Table {
  Key = Int
  fn column() -> row_ids.Column { Sites.whole().ids_in("id") }
}

pub fn sites() -> sql.Rows<Sites> { Sites.rows().read_only() }
pub fn sites_for(_: Forester) -> sql.Writable<Sites, sql.Everyone> { Sites.rows() }

pub type Collections {}
Collections is tables.Shared { name = "collection" }

pub fn collections() -> sql.Rows<Collections> { Collections.rows().read_only() }
pub fn collections_for(_: Worker) -> sql.Writable<Collections, sql.Everyone> { Collections.rows() }

pub type Batches {}
Batches is tables.Shared { name = "batch" }

pub fn batches() -> sql.Rows<Batches> { Batches.rows().read_only() }
pub fn batches_for(_: Worker) -> sql.Writable<Batches, sql.Everyone> { Batches.rows() }

pub type Seasons {}
Seasons is tables.Shared { name = "season" }

pub Seasons is row_ids.Table {
  Key = Int
  fn column() -> row_ids.Column { Seasons.whole().ids_in("id") }
}

pub fn seasons() -> sql.Rows<Seasons> { Seasons.rows().read_only() }
pub fn seasons_for(_: Forester) -> sql.Writable<Seasons, sql.Everyone> { Seasons.rows() }

pub type Needs {}
Needs is tables.Shared { name = "need" }

pub fn needs() -> sql.Rows<Needs> { Needs.rows().read_only() }
pub fn needs_for(_: Forester) -> sql.Writable<Needs, sql.Everyone> { Needs.rows() }

pub type Crews {}
Crews is tables.Shared { name = "crew" }

pub fn crews() -> sql.Rows<Crews> { Crews.rows().read_only() }
pub fn crews_for(_: Forester) -> sql.Writable<Crews, sql.Everyone> { Crews.rows() }

pub type Entries {}
Entries is tables.Shared { name = "entry" }

pub fn entries() -> sql.Rows<Entries> { Entries.rows().read_only() }
pub fn entries_for(_: Worker) -> sql.Writable<Entries, sql.Everyone> { Entries.rows() }

pub type BenchSpace {}
BenchSpace is tables.Shared { name = "bench_space" }

pub fn bench_space() -> sql.Rows<BenchSpace> { BenchSpace.rows().read_only() }
pub fn bench_space_for(_: Forester) -> sql.Writable<BenchSpace, sql.Everyone> { BenchSpace.rows() }
