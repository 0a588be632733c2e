// A stand-in for a river model. It fills its pages from its inputs when it starts, and boils them
// down to a checksum when it ends. So its result is the same wherever it runs and in any attempt,
// and damage to any of its pages, or to anything upstream, shows there.
import ./attempts { AttemptId }
import ./banks { Word }
import ./kernel { Kernel, result_page }
import ./masks { Cell }

// A change to either argument alone always changes the answer.
pub fn mix(state: Word, word: Word) -> Word { (state.rotate_left(13) +% word +% 1) *% 0x9e37_79b1 }

pub fn begin(edit kernel: Kernel, id: AttemptId) {
  claim kernel.table == old kernel.table

  var seed: Word = kernel.table.attempts[id].run_id
  for position in 0..kernel.table.attempts[id].inputs.size {
    seed = mix(seed, kernel.read_input(id, position))
  }

  host = first_host(kernel, id)
  for index in 0..kernel.memory.tables[id].size {
    kernel.write(id, host, index, mix(seed, Word(index)))
  }
}

pub fn conclude(edit kernel: Kernel, id: AttemptId) {
  claim kernel.table == old kernel.table

  var checksum: Word = 0
  for index in 0..kernel.memory.tables[id].size { checksum = mix(checksum, kernel.read(id, index)) }
  kernel.write(id, first_host(kernel, id), result_page, checksum)
}

fn first_host(kernel: Kernel, id: AttemptId) -> Cell {
  kernel.table.attempts[id].shares.first_where(share => share.tasks > 0)?.cell
    else panic("an attempt has at least one task")
}
