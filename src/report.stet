// The tables that the commands print, as CSV.
import csv
import ./blocks { Block, Window }
import ./decoder { BlindSpot, Decoding }
import ./disagreements { Cause, Disagreement }
import ./experiment_log { ExperimentLog }
import ./legacy { Event }
import ./matching { Line }
import ./misreadings
import ./pulses { Pulse, Role, missing_from }
import ./recombine { Glitch }
import ./rehearsal { Row }
import ./rivals { Rival }
import ./search { Unreadable }
import ./trials { Outcome, Trial }
import ./wires { Change }

fn table_with(columns: [Text]) -> csv.Writer {
  var writer = csv.Writer.for_programs(',', line_ending: :lf)
  writer.write_row(columns)
  writer
}

pub fn of_old_events(events: [Event]) -> Text {
  var writer = table_with(["time_ms", "code"])
  for event in events { writer.write_row(["{event.time}", "{event.code}"]) }
  writer.take_text()
}

const trial_columns: List<Text> = [
  "trial", "start_ms", "picture", "button", "rt_ms", "status", "note",
]

pub fn of_trials(block: Block) -> Text {
  // There's a row for each, after the header.
  claim csv.Writer.write_row.calls.size == 1 + block.trials.size

  var writer = table_with(trial_columns)
  for at in 0..block.trials.size { writer.write_row(trial_cells(block, at)) }
  writer.take_text()
}

fn trial_cells(block: Block, at: Size) -> List<Text> {
  trial = block.trials[at]
  marker_cells(block, at) + [reaction_cell(trial), status_of(trial.outcome), note_on(trial)]
}

// A kept trial has the cells that it has without bounds, including its number.
pub proof fn bounds_change_no_line(decoding: Decoding, window: Window, at: Size) {
  require blocks.are_in_order(decoding.trials)
  require at < Block.of(decoding, window).trials.size
  claim trial_cells(Block.of(decoding, window), at)
    == trial_cells(Block.of(decoding), Block.of(decoding, window).skipped + at)
}

fn marker_cells(block: Block, at: Size) -> List<Text> {
  trial = block.trials[at]
  ["{block.number_of(at)}", "{trial.start()}", codes_of(trial, :picture), codes_of(trial, :button)]
}

// Unreadable wires and hidden markers that aren't in one of the block's trials have no row to be
// reported on.
pub fn warnings_on_trials(block: Block) -> List<Text> {
  var warnings = List<Text>()
  if block.blind_spot is some(blind_spot) {
    warnings.push("trials may be missing at the beginning: {why_missing(blind_spot)}")
  }

  if block.unreadable_outside is some(burst) {
    warnings.push("there are unreadable wires outside the block, first at {burst.start} ms")
  }

  warnings
}

fn why_missing(blind_spot: BlindSpot) -> Text {
  match blind_spot {
    :unreadable_wires(burst) => why_unreadable(burst)
    :hidden_opening(pulse) => "{pulse} may be hidden under another marker"
  }
}

fn why_unreadable(burst: Unreadable) -> Text { "{burst.trouble.message} from {burst.start} ms" }

fn reaction_cell(trial: Trial) -> Text {
  claim if trial.outcome is :timed(ms) { result == "{ms}" } else { result == "" }

  if trial.reaction_time() is some(ms) { "{ms}" } else { "" }
}

fn codes_of(trial: Trial, role: Role) -> Text {
  trial.pulses.filter(pulse => pulse.role == role).map(pulse => "{pulse.code}").join(" ")
}

table status_of(outcome: Outcome) -> Str {
  :timed(_)      => "ok"
  :no_press      => "no_press"
  :out_of_order  => "out_of_order"
  :ambiguous(_)  => "ambiguous"
  :unreadable(_) => "unreadable"
}

fn note_on(trial: Trial) -> Text {
  match trial.outcome {
    :timed(_) | :no_press => ""
    :out_of_order => "its markers were {trial.pulses.map(pulse => pulse.role.name).join(" ")}"
    :ambiguous(rival) => "in another explanation {difference(trial.pulses, rival)}"
    :unreadable(burst) => why_unreadable(burst)
  }
}

fn difference(trial: [Pulse], rival: Rival) -> Text {
  match rival {
    :other_trial(other) if other.any(pulse => pulse.place() == trial[0].place()) =>
      difference_in_pulses(trial, other)
    :other_trial(_) | :no_trial_yet => "no trial begins with {trial[0]}"
  }
}

fn difference_in_pulses(trial: [Pulse], other: [Pulse]) -> Text {
  added = listed(missing_from(trial, other))
  dropped = listed(missing_from(other, trial))
  if dropped.is_empty() { return "it also has {added}" }
  if added.is_empty() { return "it lacks {dropped}" }
  "it has {added} in place of {dropped}"
}

fn listed(pulses: [Pulse]) -> Text { pulses.map(pulse => "{pulse}").join(" and ") }

pub fn of_match(lines: [Line], log: ExperimentLog, block: Block) -> Text {
  // There's a row for each, after the header.
  claim csv.Writer.write_row.calls.size == 1 + lines.size

  var writer =
    table_with(["row"] + trial_columns + ["correct"] + log.columns.map(name => "log_{name}"))

  for line in lines { writer.write_row(match_cells(line, log, block)) }
  writer.take_text()
}

fn match_cells(line: Line, log: ExperimentLog, block: Block) -> List<Text> {
  var cells: List<Text> = [position_cell(line.row())]
  cells.extend(matched_trial_cells(line, block))
  cells.push(match line.is_correct(log, block) {
    some(true) => "yes"
    some(false) => "no"
    none => ""
  })

  cells + if line.row() is some(row) { log.rows[row].cells } else { log.columns.map(_ => "") }
}

fn matched_trial_cells(line: Line, block: Block) -> List<Text> {
  // Only a paired row has a reaction time, which is the one that `trials` prints.
  claim if line is :paired(_, at) {
    result == trial_cells(block, at)
  } else {
    result.size == 7 and result[4] == ""
  }

  (status, note): (Text, Text) = match line {
    :paired(_, at) => return trial_cells(block, at)
    :wrong_picture(_, _) => ("wrong_picture", "")
    :missing(_) => ("missing", "")
    :uncertain_row(_, lowest) => ("uncertain", "it may be trial {block.number_of(lowest)}")
    :extra(_) => ("extra", "")
    :uncertain_trial(_, lowest) => ("uncertain", "it may be row {lowest + 1}")
  }

  markers: List<Text> = line.trial().map(at => marker_cells(block, at)) else ["", "", "", ""]
  markers + ["", status, note]
}

pub fn of_pulses(decoding: Decoding) -> Text {
  var writer = table_with(["start_ms", "end_ms", "code", "role", "trial"])
  for pulse in decoding.pulses {
    writer.write_row([
      "{pulse.start}",
      "{pulse.end}",
      "{pulse.code}",
      pulse.role.name,
      position_cell(decoding.trial_of(pulse)),
    ])
  }

  writer.take_text()
}

fn position_cell(position: Size?) -> Text { number_cell(position.map(at => at + 1)) }

pub fn of_glitches(decoding: Decoding) -> Text {
  var writer = table_with(["start_ms", "end_ms", "recorded", "recombined", "reason"])
  for glitch in decoding.glitches {
    writer.write_row([
      "{glitch.start}",
      if glitch.end == wires.end_of_time { "" } else { "{glitch.end}" },
      "{glitch.recorded}",
      "{glitch.recombined}",
      reason_for(glitch, decoding),
    ])
  }

  writer.take_text()
}

const noise_reason = "the state is brief enough to be noise"

fn reason_for(glitch: Glitch, decoding: Decoding) -> Text {
  claim every burst in decoding.unreadable {
    if burst.start <= glitch.start < burst.end { result == burst.trouble.message }
  }

  // `decode` claims that any other glitch really is noise.
  claim result == noise_reason
    or any burst in decoding.unreadable { burst.start <= glitch.start < burst.end }

  at = decoding.unreadable.partition_point(burst => burst.end <= glitch.start)
  if decoding.unreadable.get(at) is some(burst) and burst.start <= glitch.start {
    return burst.trouble.message
  }

  noise_reason
}

pub fn of_disagreements(disagreements: [Disagreement], decoding: Decoding) -> Text {
  // There's a row for each, after the header.
  claim csv.Writer.write_row.calls.size == 1 + disagreements.size

  var writer = table_with(["time_ms", "code", "only_in", "trial", "explanation"])
  for found in disagreements {
    writer.write_row([
      "{found.time}",
      "{found.code}",
      found.only_in.name,
      position_cell(found.trial),
      explanation_of(found.cause, decoding),
    ])
  }

  writer.take_text()
}

fn explanation_of(cause: Cause, decoding: Decoding) -> Text {
  match cause {
    :combination(parts) => "it's the overlap of {listed(parts)}"
    :remainder(pulse) => "it's the rest of {pulse}"
    :masked(others) => "it began under {listed(others)}"
    :no_edge => "its wires were high already"
    :glitch(glitch) => "it's in a glitch: {reason_for(glitch, decoding)}"
  }
}

// This is the form that the commands read.
pub fn of_changes(changes: [Change]) -> Text {
  var writer = table_with(["time_ms", "state"])
  for change in changes { writer.write_row(["{change.time}", "{change.state}"]) }
  writer.take_text()
}

pub fn of_rehearsal(rows: [Row]) -> Text {
  var writer = table_with(["trial", "sent_rt_ms", "rt_ms", "status", "disagreement"])
  for row in rows {
    writer.write_row([
      number_cell(row.number),
      number_cell(row.sent_reaction_time),
      row.decoded.map(trial => reaction_cell(trial)) else "",
      row.decoded.map(trial => status_of(trial.outcome)) else "missing",
      disagreement_in(row),
    ])
  }

  writer.take_text()
}

fn number_cell(number: Int?) -> Text {
  if number is some(given) { "{given}" } else { "" }
}

fn disagreement_in(row: Row) -> Text {
  match row.verdict {
    :agrees => ""
    :withheld => note_on(row.decoded else panic("only a decoded trial is withheld"))
    :differs(cause) => why_it_differs(cause)
  }
}

fn why_it_differs(cause: misreadings.Cause) -> Text {
  match cause {
    :lost(burst) => why_unreadable(burst)
    :misled_by_noise(noise) => "misread: noise at {noise.start} ms passed for part of the signal"
    :misled_by_press(press) => "misread: the wires didn't show that {press} was an extra press"
    :hidden(pulse) => "misread: the wires didn't show {pulse}"
    :overlapping_starts(dropped, kept) => "misread: {dropped} overlapped {kept}"
    :mistaken(sent, read) => "misread: the wires of {listed(sent)} were read as {listed(read)}"
    :taken_for_noise(pulse) => "misread: {pulse} was taken for noise"
    :misplaced(pulse, start) => "misread: {pulse} is in another row's trial from {start} ms"
    :borrowed(pulse, number) => "misread: {pulse} was sent in trial {number}"
    :unexplained => "misread for no known reason"
  }
}
