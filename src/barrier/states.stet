// Writes out states and averages, as the text that a model reads.
part of barrier

// Writes the state that a round starts from, as text. That's the average of the round before it.
pub fn Barrier.export_state(self, round: Round, out: Path) {
  claim before export<Plan>(_, _) { round == 1 }
  claim before export<Verdict>(record, _) { record.header.round == round - 1 }
  claim before records.open<Verdict>(file) { round > 1 and file == @verdict_file(round - 1) }
  claim if succeeds { io.save_or_print(out: out) returned _ }

  @check_start_unchanged()
  if round == 1 { return export(@start, out) }
  export(@verdict_record_if_closed(round - 1) else fail Refusal.not_open(round), out)
}

// Writes a record's numbers as text. With no `out`, they go to standard output.
pub fn export<T>(record: Record<T>, out: Path?) {
  io.save_or_print(
    out,
    add => for index in 0..records.block_count(record.count) {
      add(numbers.format(record.block(index)))
    },
  )
}
