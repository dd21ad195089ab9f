// Finds the trials that the explanations don't agree on.
//
// In one explanation, a trial holds the stretch from its first pulse up to the next trial's. So
// each explanation has just one trial at any place, and a trial is certain if they all have it at
// the place where it begins.
import ./pieces { Junctions, Piece }
import ./pulses { Place, Pulse }
import ./search { Explanations }

// What another explanation has in a listed trial's place.
pub type Rival =
  | other_trial(List<Pulse>)
  // None of its trials has opened by then.
  | no_trial_yet

// A trial's pulses so far. Drafts with the same pulses have the same id.
type DraftId = Size
type Draft { first: Place, last: (DraftId, Pulse)? }

// What an explanation has before its first trial.
const no_trial: DraftId = 0

// The listed trials' drafts have the ids up to `last_listed`, and are kept for good. The others
// come and go. Each map finds a draft by the one before it and the place of its last pulse.
type Drafts {
  all: List<Draft> = [Draft { first: (-1, 0, 0), last: none }],
  last_listed: DraftId = no_trial,
  listed: Map<(DraftId, Place), DraftId> = Map(),
  others: Map<(DraftId, Place), DraftId> = Map(),
  lost_openings: [Int],
}

fn Drafts.add(edit self, before: DraftId, pulse: Pulse) -> DraftId {
  first = if before == no_trial { pulse.place() } else { @all[before].first }
  @all.push(Draft { first, last: (before, pulse) })
  @all.size - 1
}

// The listed trials have to be added before any other draft. No two of them begin alike.
fn Drafts.add_listed(edit self, trial: [Pulse]) -> DraftId {
  require @others.is_empty()

  var id = no_trial
  for pulse in trial {
    @last_listed = @add(id, pulse)
    @listed[(id, pulse.place())] = @last_listed
    id = @last_listed
  }

  id
}

fn Drafts.extended(edit self, before: DraftId, pulse: Pulse) -> DraftId {
  key = (before, pulse.place())
  if before <= @last_listed and @listed.get(key) is some(id) { return id }

  id = @others.get_or_insert(key, @all.size)
  if id == @all.size { @add(before, pulse) } else { id }
}

// A pulse that comes before the first trial belongs to none, and so does one of a lost trial.
fn Drafts.continued(edit self, draft: DraftId, pulse: Pulse) -> DraftId {
  last_lost = @lost_openings[..@lost_openings.partition_point(time => time < pulse.start)].last()
  is_over = last_lost is some(time) and @all[draft].first.0 < time
  if draft == no_trial or is_over { draft } else { @extended(draft, pulse) }
}

fn Drafts.id_of(edit self, trial: [Pulse]) -> DraftId {
  var id = no_trial
  for pulse in trial { id = @extended(id, pulse) }
  id
}

fn Drafts.pulses_of(self, draft: DraftId) -> List<Pulse> {
  var backward = List<Pulse>(), id = draft
  while @all[id].last is some((before, pulse)) {
    backward.push(pulse)
    id = before
  }

  backward.reversed()
}

fn Drafts.as_rival(self, draft: DraftId) -> Rival {
  if draft == no_trial { :no_trial_yet } else { :other_trial(@pulses_of(draft)) }
}

// The two drafts that begin earliest, of those that are open at a node, or the only one twice. If
// any draft there is a trial's rival, one of these is too, since they can't both be that trial.
type Open = [DraftId; 2]

fn Drafts.earliest(self, a: Open, b: Open) -> Open {
  var ids: List<DraftId> = [a[0], a[1], b[0], b[1]]
  ids.sort_by(id => (@all[id].first, id))
  [ids[0], ids.first_where(id => id != ids[0]) else ids[0]]
}

// Forgets the drafts that are neither listed nor open, and gives the open ones their new ids. They
// keep their order, since that decides which one a note names.
fn Drafts.keep_only(edit self, edit open: List<Open>) {
  kept = Set.of(open.flat_map(pair => [pair[0], pair[1]])).keys().sorted()
  contents = kept.map(draft => @pulses_of(draft))
  @all.truncate(@last_listed + 1)
  @others.clear()

  var new_ids = Map<DraftId, DraftId>()
  for at, draft in kept { new_ids[draft] = @id_of(contents[at]) }
  for edit pair in open { pair = [new_ids[pair[0]], new_ids[pair[1]]] }
}

// Follows the explanations one piece at a time, and notes the first rival that each trial meets.
type Tracker {
  drafts: Drafts,
  ids: List<DraftId>,
  firsts: List<Place>,
  rivals: List<Rival?>,
  // What's open at each exit of the latest piece.
  open: List<Open> = [[no_trial, no_trial]],
}

fn Tracker.new(trials: [List<Pulse>], lost_openings: [Int]) -> Tracker {
  var drafts = Drafts { lost_openings }
  ids = trials.map(trial => drafts.add_listed(trial))
  firsts = trials.map(trial => trial[0].place())
  Tracker { drafts, ids, firsts, rivals: List.filled(trials.size, none) }
}

fn Tracker.follow(edit self, piece: Piece, used: Junctions) {
  is_needed = piece.needed_by(used)
  var open = List<Open>.filled(piece.nodes.size, [no_trial, no_trial])
  for id, node in piece.nodes {
    if not is_needed[id] { continue }
    open[id] = match node {
      :nothing => @open[id]
      :either(a, b) => @drafts.earliest(open[a], open[b])
      :then(before, pulse, true) => {
        for draft in open[before] { @meet(draft, until: pulse.place()) }
        opened = @drafts.extended(no_trial, pulse)
        [opened, opened]
      }
      :then(before, pulse, false) => [
        @drafts.continued(open[before][0], pulse),
        @drafts.continued(open[before][1], pulse),
      ]
    }
  }

  @open = piece.exits.map(exit => open[exit])
  @drafts.keep_only(edit @open)
}

// Some explanation has this draft as a whole trial, until the next trial begins or for good.
fn Tracker.meet(edit self, draft: DraftId, until: Place?) {
  from = @firsts.partition_point(first => first < @drafts.all[draft].first)
  for at in from..@firsts.size {
    if until is some(next_trial) and @firsts[at] >= next_trial { break }
    if @ids[at] != draft and @rivals[at] is none { @rivals[at] = @drafts.as_rival(draft) }
  }
}

// The last piece has just one exit.
fn Tracker.finish(take self) -> List<Rival?> {
  var tracker = self
  for draft in copy tracker.open[0] { tracker.meet(draft, until: none) }
  take tracker.rivals
}

// Returns a rival for each trial, or none if every explanation has the trial itself. The trials are
// in order. So are `lost_openings`, the times at which a trial opens in wires that the explanations
// leave out.
pub fn rivals_of(
  trials: [List<Pulse>],
  explanations: Explanations,
  lost_openings: [Int] = [],
) -> List<Rival?> {
  var tracker = Tracker.new(trials, lost_openings)
  explanations.each_piece((piece, used) => tracker.follow(piece, used))
  tracker.finish()
}
