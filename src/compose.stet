// Runs many searches, picks a varied few of their layouts, and sets those in metal.
import cores
import random
import ./case { Copies, Sort }
import ./catalog { Catalog }
import ./forme { Forme, Piece, are_apart }
import ./groundwork { Groundwork, Obstacle }
import ./layout { Placement, Score }
import ./panel { Panel, Symmetry }
import ./plan { Plan }
import ./search { Proposal }
import ./share { Share }

pub data Request {
  panel: Panel,
  symmetries: List<Symmetry>,
  designs: Size,  // how many are wanted
  rounds: Int,    // of each search
  seed: Int,
  plan: Plan = Plan.empty(),   // what every design has to keep
  is_plan_only: Bool = false,  // whether to add just its images and spacers
  copies: Copies = 1,          // how many of a design her case has to supply at once
}

// The plan can't be completed for any of the symmetries.
pub data NoSymmetry { obstacles: List<(Symmetry, Obstacle)> }

// A copy's metal comes in steps that can't make up this span of the panel.
pub data UnevenSpan { step: Int, span: Int }

pub type Design {
  pub readonly symmetry: Symmetry,
  pub readonly score: Score,
  pub readonly forme: Forme,
}
  claim @forme.is_full() and @forme.is_symmetrical(@symmetry)

data Candidate { symmetry: Symmetry, proposal: Proposal }

// A richer symmetry leaves the search less freedom to earn points, but looks better.
table symmetry_bonus(symmetry: Symmetry) -> Int {
  :left_right or :top_bottom or :half_turn => 0
  :four_way or :pinwheel                   => 2000
  :eight_way                               => 5000
}

fn Candidate.new(symmetry: Symmetry, take proposal: Proposal) -> Candidate {
  proposal.score.total += symmetry_bonus(symmetry)
  Candidate { symmetry, proposal }
}

// Whether a block of that sort is set in that place, and turned that way.
spec fn is_set(wanted: Piece, pieces: [Piece]) -> Bool {
  any piece in pieces {
    (piece.pose, piece.rect.left, piece.rect.top)
      == (wanted.pose, wanted.rect.left, wanted.rect.top)
  }
}

spec fn follows(forme: Forme, plan: Plan) -> Bool {
  (every kept in plan.ornaments { is_set(kept.piece, forme.pieces) })
    and every piece in forme.pieces {
      forme.whole_case[piece.pose.sort].is_spacer()
        or every blank in plan.blanks { are_apart(piece.rect, blank) }
    }
}

// The search is trusted with nothing that could spoil a forme. A refusal here is a bug in it.
fn set_in_metal(
  whole_case: Frozen<List<Sort>>,
  catalog: Catalog,
  request: Request,
  candidate: Candidate,
) -> Design {
  claim identical(result.forme.whole_case, whole_case) and result.forme.panel == request.panel
  claim result.forme.copies == request.copies
  claim follows(result.forme, request.plan)

  Candidate { symmetry, proposal } = candidate
  Request { panel, plan, copies, .. } = request
  var forme = Forme(whole_case, panel, plan.blanks, copies)

  // Hers go first, so that no other ornament can take a block of the sort that she named.
  for kept in plan.ornaments {
    Piece { pose, rect } = kept.piece
    if not forme.set(pose, rect.left, rect.top) { panic("a kept ornament can't be set") }
  }

  for ornament in proposal.ornaments[plan.ornaments.size..] {
    pose = catalog.looks[ornament.look].poses.first_where(each => forme.has_spare(each.sort))
      else panic("the search overdrew her stock")
    if not forme.set(pose, ornament.rect.left, ornament.rect.top) {
      panic("an ornament has no room")
    }
  }

  for spacer in proposal.spacers {
    if not forme.set(spacer.pose, spacer.rect.left, spacer.rect.top) {
      panic("a spacer can't be set")
    }
  }

  if not forme.is_full() { panic("the spacers left a gap") }
  if not forme.has_symmetry(symmetry) { panic("the design isn't symmetrical") }
  Design { symmetry, score: proposal.score, forme }
}

// Whether one layout is just the other, or the other turned or seen in a mirror.
fn is_same_design(catalog: Catalog, panel: Panel, a: [Placement], b: [Placement]) -> Bool {
  a.size == b.size and Symmetry.eight_way.motions().any(motion => {
    panel.is_unchanged_by(motion) and a.all(placement => {
      look = catalog.find(catalog.looks[placement.look].face.moved(motion)) else return false
      b.has(Placement { look, rect: placement.rect.moved(motion, panel.extent) })
    })
  })
}

// Takes the best of each symmetry before the second best of any, and returns them best first.
fn shortlist(catalog: Catalog, request: Request, take found: List<Candidate>) -> List<Candidate> {
  found.sort_by(each => -each.proposal.score.total)
  var ranked = List<(Int, Candidate)>()
  for candidate in take found {
    is_repeat = ranked.any(((_, other)) => {
      is_same_design(catalog, request.panel, other.proposal.ornaments, candidate.proposal.ornaments)
    })

    rank = ranked.count(((_, other)) => other.symmetry == candidate.symmetry)
    if not is_repeat { ranked.push((rank, candidate)) }
  }

  ranked.sort_by(((rank, _)) => rank)
  ranked.first_items(request.designs)
    .map(((_, candidate)) => candidate)
    .sorted_by(each => -each.proposal.score.total)
}

// Runs at least two searches for each design that's wanted, shared evenly among the symmetries.
// Each batch has its own random numbers.
fn search_batch(
  share: Share,
  catalog: Catalog,
  request: Request,
  groundworks: [Groundwork],
  batch: Int,
) -> List<Candidate> {
  searches = List.filled_by(2 * request.designs.round_up(groundworks.size), index => index)
  found = cores.map(searches, index => {
    groundwork = groundworks[index % groundworks.size]
    var rng = random.stream(request.seed, (batch << 32) + index)
    search.run(share, catalog, request.panel, groundwork, request.rounds, edit rng)
      .map(proposal => Candidate(groundwork.symmetry, proposal))
  })

  found.filter_map(each => each)
}

fn search_around(
  share: Share,
  catalog: Catalog,
  request: Request,
  groundworks: [Groundwork],
) -> List<Candidate> {
  var found = search_batch(share, catalog, request, groundworks, 0)

  // The searches that went to symmetries which her case can't make are made up for.
  fruitful = groundworks.filter(tried => found.any(each => each.symmetry == tried.symmetry))
  if 0 < fruitful.size < groundworks.size
      and shortlist(catalog, request, found).size < request.designs {
    found.append(search_batch(share, catalog, request, fruitful, 1))
  }

  found
}

// Completes the plan for each symmetry that it can have, and passes over the rest.
fn lay_groundworks(share: Share, catalog: Catalog, request: Request) -> List<Groundwork> {
  var groundworks = List<Groundwork>(), obstacles = List<(Symmetry, Obstacle)>()
  for symmetry in request.symmetries {
    groundwork = Groundwork(share, catalog, request.panel, request.plan, symmetry) catch obstacle {
      obstacles.push((symmetry, obstacle))
      continue
    }

    groundworks.push(groundwork)
  }

  if groundworks.is_empty() { fail NoSymmetry { obstacles } }
  groundworks
}

fn refuse_uneven_span(share: Share, panel: Panel) {
  step = share.finest_step()
  if step > 0 and panel.spans().first_where(span => span % step != 0) is some(span) {
    fail UnevenSpan { step, span }
  }
}

// Returns up to the number of designs wanted, all different and best first.
pub fn designs(whole_case: [Sort], request: Request) -> List<Design> {
  require not request.symmetries.is_empty()
  require request.symmetries.all(symmetry => request.panel.allows(symmetry))

  // A forme's claims are about its own case, panel and copies, so those have to be hers.
  claim if succeeds {
    every design in result {
      design.forme.whole_case[..] == whole_case
        and design.forme.panel == request.panel
        and design.forme.copies == request.copies
    }
  }

  claim if succeeds {
    every design in result { follows(design.forme, request.plan) }
  }

  share = Share(whole_case, request.copies)
  refuse_uneven_span(share, request.panel)
  catalog = Catalog(share, whole_case)
  groundworks = lay_groundworks(share, catalog, request)
  found = if request.is_plan_only {
    groundworks.filter_map(groundwork => {
      search.as_it_stands(share, catalog, request.panel, groundwork)
        .map(proposal => Candidate(groundwork.symmetry, proposal))
    })
  } else {
    search_around(share, catalog, request, groundworks)
  }

  frozen_case = Frozen.of(copy whole_case)
  shortlist(catalog, request, found)
    .map(candidate => set_in_metal(frozen_case, catalog, request, candidate))
}
