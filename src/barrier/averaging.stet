// Closes a round: works out its average a block at a time, and publishes its verdict.
part of barrier

// Another waiter closed the round while this one was working out the average.
type Overtaken {}

// Publishes these pairs and their average as a round's verdict, unless it has closed already.
pub fn Barrier.close(self, round: Round, pairs: [Pair], absences: Absences) {
  // The verdict that's saved names this round, and just these pairs and absences.
  claim before records.publish<Verdict>(file, _, saved, _) {
    file == @verdict_file(round)
      and saved.round == round
      and saved.pairs == pairs
      and identical(saved.absences, absences)
  }

  // Its numbers are those pairs' average for this round: each block once, in order, and no others.
  claim before Barrier.average_block(from, averaged_round, averaged_pairs, index) {
    identical(from, self)
      and averaged_round == round
      and averaged_pairs == pairs
      and index == Barrier.average_block.calls.size
  }

  claim before records.write_numbers(values, _) {
    Barrier.average_block.calls.size == records.write_numbers.calls.size + 1
      and last Barrier.average_block returned average
      and identical(values, average[..])
  }

  claim before FileControl.link_in(_, _, _, _) {
    records.write_numbers.calls.size == records.block_count(@size())
  }

  // A free name isn't enough: the round has to be found open, once the average is worked out.
  claim before FileControl.link_in(_, _, _, _) {
    last Barrier.latest_closed returned latest and latest < round
  }

  claim before Barrier.latest_closed(_) {
    records.write_numbers.calls.size == records.block_count(@size())
  }

  // This verdict lets the one before it be removed, so nobody may still be about to publish that.
  claim before FileControl.link_in(_, _, _, _) {
    round == 1 or Barrier.discard_drafts(round: round - 1) returned _
  }

  if round > 1 { @discard_drafts(round - 1) }
  verdict = Verdict { round, pairs: copy pairs, absences }
  _ = @publish(@verdict_file(round), @round_folder(round), verdict, add => {
    for index in 0..records.block_count(@size()) {
      if io.exists(@verdict_file(round).path()) { fail Overtaken {} }
      add(@average_block(round, pairs, index))
    }

    if @latest_closed() >= round { fail Overtaken {} }
  }) catch Overtaken(_) {
    false
  }
}

// Stops whoever is still saving a record in a closed round. A closer can freeze just after it found
// the round open, and wake when the verdict's name is free again. But its draft existed before the
// round closed, so this finds it, and the closer has nothing left to publish.
pub fn Barrier.discard_drafts(self, round: Round) {
  claim never uses files except [files.read, io.Folder.open_to_edit, io.Folder.remove]
  claim before io.Folder.open_to_edit(path) { path == @round_folder(round) }
  claim before io.Folder.remove(_, name, _) {
    records.is_draft(name)
      and after io.Folder.open_to_edit returned _ { Barrier.check_start_unchanged returned _ }
  }

  {
    folder = io.Folder.open_to_edit(@round_folder(round))
    @check_start_unchanged()
    for name in folder.list_names() {
      if records.is_draft(name) { folder.remove(name, durable: false) }
    }
  } catch io.Error { reason: :missing, .. } {}
}

fn Barrier.average_block(self, round: Round, pairs: [Pair], index: Size) -> List<Finite> {
  // There's a row for each member of these pairs, which is that member's result for this round.
  claim before numbers.mean_of_rows(rows) {
    listed = members.of_pairs(pairs)
    rows.size == listed.size and every i, member in listed {
      any Barrier.result_block(from, r, m, at) returned row {
        identical(from, self)
          and r == round
          and m == member
          and at == index
          and identical(row, rows[i])
      }
    }
  }

  claim if succeeds {
    last numbers.mean_of_rows returned average and identical(result, average)
  }

  numbers.mean_of_rows(members.of_pairs(pairs).map(member => @result_block(round, member, index)))
}

// A result is opened for each block, as there may be more members than file descriptors.
fn Barrier.result_block(self, round: Round, member: Member, index: Size) -> List<Finite> {
  // The numbers come from the member's own file, which has to say that it's theirs, for this round.
  claim before records.open<Label>(file) { file == @result_file(round, member) }
  claim if succeeds {
    any Record<Label>.block(record, at) returned values {
      record.header == Label { round, member }
        and record.count == @size()
        and at == index
        and identical(result, values)
    }
  }

  record =
    @open_result(round, member) else fail io.error(@result_file(round, member).path(), :missing)
  record.block(index)
}
