// Finds the trials that the explanations don't agree on.
//
// In one explanation, a trial holds the stretch from its first pulse up to the next trial's. So
// each explanation has just one trial at any place, and a trial is certain if they all have it at
// the place where it begins.
import ./lattice { Explanations }
import ./pulses { Place, Pulse }

// A trial's pulses so far. Drafts with the same pulses have the same id.
type DraftId = Size
type Draft { first: Place, last: (DraftId, Pulse)? }

// What an explanation has before its first trial.
const no_trial: DraftId = 0

type Drafts {
  all: List<Draft> = [Draft { first: (-1, 0, 0), last: none }],
  ids: Map<(DraftId, Place), DraftId> = Map(),
  lost_openings: [Int],
}

fn Drafts.extended(edit self, before: DraftId, pulse: Pulse) -> DraftId {
  id = @ids.get_or_insert((before, pulse.place()), @all.size)
  if id == @all.size {
    first = if before == no_trial { pulse.place() } else { @all[before].first }
    @all.push(Draft { first, last: (before, pulse) })
  }

  id
}

// A pulse that comes before the first trial belongs to none, and so does one of a lost trial.
fn Drafts.continued(edit self, draft: DraftId, pulse: Pulse) -> DraftId {
  last_lost = @lost_openings[..@lost_openings.partition_point(time => time < pulse.start)].last()
  is_over = last_lost is some(time) and @all[draft].first.0 < time
  if draft == no_trial or is_over { draft } else { @extended(draft, pulse) }
}

fn Drafts.id_of(edit self, trial: [Pulse]) -> DraftId {
  var id = no_trial
  for pulse in trial { id = @extended(id, pulse) }
  id
}

fn Drafts.pulses_of(self, draft: DraftId) -> List<Pulse> {
  var backward = List<Pulse>(), id = draft
  while @all[id].last is some((before, pulse)) {
    backward.push(pulse)
    id = before
  }

  backward.reversed()
}

// The two drafts that begin earliest, of those that are open at a node, or the only one twice. If
// any draft there is a trial's rival, one of these is too, since they can't both be that trial.
type Open = [DraftId; 2]

fn Drafts.earliest(self, a: Open, b: Open) -> Open {
  var ids: List<DraftId> = [a[0], a[1], b[0], b[1]]
  ids.sort_by(id => (@all[id].first, id))
  [ids[0], ids.first_where(id => id != ids[0]) else ids[0]]
}

// A draft that some explanation has as a whole trial, until the next trial begins or for good.
type Holding { draft: DraftId, until: Place? }

fn holdings_of(explanations: Explanations, edit drafts: Drafts) -> List<Holding> {
  var open = List<Open>(), holdings = List<Holding>()
  for node in explanations.nodes {
    open.push(match node {
      :nothing => [no_trial, no_trial]
      :either(a, b) => drafts.earliest(open[a], open[b])
      :then(before, pulse, true) => {
        for draft in open[before] { holdings.push(Holding { draft, until: pulse.place() }) }
        opened = drafts.extended(no_trial, pulse)
        [opened, opened]
      }
      :then(before, pulse, false) => [
        drafts.continued(open[before][0], pulse),
        drafts.continued(open[before][1], pulse),
      ]
    })
  }

  for draft in open[open.size - 1] { holdings.push(Holding { draft, until: none }) }
  holdings
}

// For each trial, returns what some explanation has in its place, or none if they all have the
// trial itself. A rival is empty if its explanation has no trial yet. The trials are in order.
// So are `lost_openings`, the times at which a trial opens in wires that the explanations leave
// out.
pub fn rivals_of(
  trials: [List<Pulse>],
  explanations: Explanations,
  lost_openings: [Int] = [],
) -> List<List<Pulse>?> {
  var drafts = Drafts { lost_openings }
  ids = trials.map(trial => drafts.id_of(trial))
  firsts = trials.map(trial => trial[0].place())

  var rivals = List<List<Pulse>?>.filled(trials.size, none)
  for Holding { draft, until } in holdings_of(explanations, edit drafts) {
    from = firsts.partition_point(first => first < drafts.all[draft].first)
    for at in from..trials.size {
      if until is some(next_trial) and firsts[at] >= next_trial { break }
      if ids[at] != draft and rivals[at] is none { rivals[at] = drafts.pulses_of(draft) }
    }
  }

  rivals
}
