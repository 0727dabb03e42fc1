// The routes for the people who run the service.
import error
import json { Json }
import server/http { Request, Response, Staff }
import server/members
import server/verbs { Verbs }
import ./access { Role }
import ./accuracy { Review, Scored, Summary }
import ./job { Kind }
import ./sizes { JobSize }
import ./state { database }
import ./views { WantedPage }

pub fn add_routes(edit router: http.Router<Text>) {
  router.write("PUT /members/:name/role", set_role)
  router.read("GET /accuracy", list_kinds)
  router.read("GET /accuracy/:kind", summarize)
  router.read("GET /accuracy/:kind/runs", list_runs)
}

data NewRole is Json { role: Role }

// The library refuses to change the role of another operator, or the caller's own.
fn set_role(caller: Staff<Text>, request: Request, name: Str, new: NewRole) -> Response {
  database.write(request, caller, (_, tx) => {
    member = error.found(tx.members.by_name(name))
    members.set_role(edit tx, member.id, new.role.rank, members.as_staff(caller), database)
    http.empty(204)
  })
}

data KindView { kind: Text, runs: Int }
data KindList { kinds: List<KindView>, next: Text? }
KindList is Json { writes_null = true }

// Lists the kinds that have succeeded at least once. A page's cursor is its first kind.
fn list_kinds(_: Staff<Text>, request: Request, wanted: WantedPage) -> KindList {
  database.read(request, state => {
    var kinds = List<KindView>()
    var next = state.reviews.all().from(wanted.from).limit(1).keys().first()?.0
    while kinds.size < wanted.limit {
      kind = next else break
      kinds.push(KindView { kind, runs: state.reviews.count_under(kind) })
      next = state.reviews.all().after(kind).limit(1).keys().first()?.0
    }

    KindList { kinds, next }
  })
}

// With a size, only the reviews in its band are covered.
data WantedBand is http.Query { size: JobSize? }

fn summarize(_: Staff<Text>, request: Request, kind: Kind, like: WantedBand) -> Summary {
  database.read(request, state => accuracy.summarize(state.all_reviews(kind, like.size)))
}

data RunView { job_id: Text, size: JobSize?, finished_at: Moment, estimates: List<Scored> }
RunView is Json { writes_null = true }

data RunList { runs: List<RunView>, next: Text? }
RunList is Json { writes_null = true }

fn view_of(review: Review) -> RunView {
  RunView {
    job_id: review.job_id,
    size: review.size,
    finished_at: review.finished_at,
    estimates: review.scored(),
  }
}

// Lists a kind's runs, newest first, each with its estimates.
fn list_runs(
  _: Staff<Text>,
  request: Request,
  kind: Kind,
  like: WantedBand,
  wanted: WantedPage,
) -> RunList {
  database.read(request, state => {
    page = state.review_page(kind, like.size, wanted.from, wanted.limit, view_of)
    RunList { runs: page.items, next: page.next }
  })
}
