// Removes old rounds' results and verdicts, while members may still be at work.
import io
import ./barrier { Barrier, Refusal, Verdict, VerdictRemoved, empty_if_missing }
import ./records { Record }
import ./rounds { Round }

// Removes the folders and the verdicts of the rounds up to `last`, and reports each round that had
// either. Returns whether it kept the verdict of `last`, as it does if that's the latest: nothing
// else says that those rounds have closed, or what the open one starts from.
pub fn clear(place: Barrier, last: Round, report: fn(Round)) -> Bool {
  claim never uses files except [
    files.read,
    io.Folder.open_to_edit,
    io.sync,
    io.Folder.sync,
    remove_results,
    remove_verdict,
    report,
  ]

  // It removes nothing but rounds' folders and verdicts, and none that's later than `last`.
  claim before remove_results(_, folder, round) {
    round <= last and is_opened(folder, place.rounds_folder())
  }

  claim before remove_verdict(_, folder, round) {
    round <= last and is_opened(folder, place.closed_folder())
  }

  // The harms: an open round that loses its results, and a barrier that loses its latest verdict.
  claim before remove_results(_, _, _) { found_verdict_from(last) }
  claim before remove_verdict(_, _, round) {
    found_verdict_from(last) and found_verdict_from(round + 1)
  }

  // A refusal removes nothing.
  claim if fails Refusal(_) { remove_results never called and remove_verdict never called }

  latest = read_latest_verdict(place)?.round else 0
  results = open_if_there(place.rounds_folder())
  verdicts = open_if_there(place.closed_folder())
  listed = Set.of(rounds_in(results) + rounds_in(verdicts)).keys()
  place.check_start_unchanged()
  if last > latest { fail Refusal.not_closed(last) }

  // The oldest go first, so that a listing which misses the newer verdicts finds no older one that
  // could pass for the latest.
  for round in listed.filter(round => round <= last).sorted() {
    had_results = results is some(folder) and remove_results(place, folder, round)
    had_verdict =
      round < latest and verdicts is some(folder) and remove_verdict(place, folder, round)
    if had_results or had_verdict { report(round) }
  }

  if results is some(folder) { folder.sync() }
  if verdicts is some(folder) { folder.sync() }
  place.check_start_unchanged()  // The rest may have gone with the barrier.
  last == latest
}

spec fn is_opened(folder: io.Folder, path: Path) -> Bool {
  any io.Folder.open_to_edit(asked) returned opened { asked == path and identical(opened, folder) }
}

// Returns the verdict that opened the open round, or none if no round has closed. Fails if any of
// it is damaged, including its average.
fn read_latest_verdict(place: Barrier) -> Verdict? {
  claim if succeeds and result is some(verdict) { found_verdict_from(verdict.round) }

  loop {
    round = place.open_round() catch io.Error { reason: :missing, .. } { 1 }
    if round == 1 { return none }
    found = place.verdict_record_if_closed(round - 1) catch VerdictRemoved(_) { continue }
    record = take found else fail Refusal.not_open(round)
    for index in 0..records.block_count(record.count) {
      invariant were_read(record, index)

      _ = record.block(index)
    }

    return record.header
  }
}

// Whether the verdict of this round or a later one has been read, down to its last number.
spec fn found_verdict_from(round: Int) -> Bool {
  any Barrier.verdict_record_if_closed returned found {
    found is some(verdict)
      and verdict.header.round >= round
      and were_read(verdict, records.block_count(verdict.count))
  }
}

spec fn were_read(verdict: Record<Verdict>, blocks: Int) -> Bool {
  every index in 0..blocks {
    any Record<Verdict>.block(from, at) returned _ { identical(from, verdict) and at == index }
  }
}

fn open_if_there(path: Path) -> io.Folder? {
  io.Folder.open_to_edit(path) catch io.Error { reason: :missing, .. } { return none }
}

fn rounds_in(folder: io.Folder?) -> List<Round> {
  rounds.named_in(empty_if_missing(() => folder?.list_names() else []))
}

// A slow member can add to a closed round's folder as it's being emptied, or make it again. That's
// soon over, but a mount point in the folder fails in the same way for ever.
const max_removal_retries = 100

// Returns whether there was anything to remove.
fn remove_results(place: Barrier, results: io.Folder, round: Round) -> Bool {
  claim never uses files except [files.read, io.Folder.remove_tree]
  claim before io.Folder.remove_tree(folder, name, _) {
    identical(folder, results) and name == "{round}" and Barrier.check_start_unchanged returned _
  }

  if results.stat("{round}") is none { return false }
  var retries = 0
  loop {
    place.check_start_unchanged()
    results.remove_tree("{round}", durable: false) catch e {
      if e.reason is not :not_empty | :busy or retries == max_removal_retries {
        fail results.error(left_over(results, "{round}"), e.reason)
      }

      retries += 1
      continue
    }

    return true
  }
}

// A tree's removal takes all that it can, but its failure names only the top. So this finds what's
// in the way, or as near to it as can be seen.
fn left_over(folder: io.Folder, top: Str) -> Text {
  var path: Text = top
  loop {
    names = folder.list_names(path) catch _ { return path }  // It isn't a folder, or can't be read.
    path = "{path}/{names.first() else return path}"
  }
}

// Returns whether there was anything to remove.
fn remove_verdict(place: Barrier, closed: io.Folder, round: Round) -> Bool {
  claim never uses files except [files.read, io.Folder.remove]
  claim before io.Folder.remove(folder, name, _) {
    identical(folder, closed) and name == "{round}" and Barrier.check_start_unchanged returned _
  }

  if closed.stat("{round}") is none { return false }
  place.check_start_unchanged()
  closed.remove("{round}", durable: false)
  true
}
