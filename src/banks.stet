// One cell's physical memory: its page frames, the firewall on each, and the list of free ones.
import ./masks { Cell, Mask }

// One word stands for all that a page holds.
pub type Word = u32

// A frame that's in use says which page of which attempt it holds.
pub type Holder = free | owned(attempt: u32, index: u32) | lost

// `writers` is the firewall: the hardware drops a write from any other cell.
pub data Frame { holder: Holder, word: Word, writers: Mask }

pub type Bank {
  pub readonly cell: Cell,
  pub readonly frames: List<Frame>,
  pub readonly free: List<u32>,
}
  // The free list has every free frame once, and nothing else.
  claim @frames.size < 1 << 32
  claim every number in @free { number < @frames.size }
  claim every number, frame in @frames {
    @free.count(listed => listed == number) == Int(frame.holder is :free)
  }

  claim @free.size == @frames.count(frame => frame.holder is :free)

pub fn Bank.new(cell: Cell, size: u32) -> Bank {
  claim result.cell == cell and result.frames.size == size
  claim every frame in result.frames { frame == blank(cell) }

  var bank = Bank { cell, frames: [], free: [] }
  bank.frames.reserve(size)
  bank.free.reserve(size)
  for number in 0..size {
    bank.frames.push(blank(cell))
    bank.free.push(u32(number))
  }

  bank
}

// A free frame has been wiped, and only its own cell can write to it.
fn blank(cell: Cell) -> Frame { Frame { holder: :free, word: 0, writers: Mask.only(cell) } }

// Gives a free frame to an attempt, and opens its firewall to the cells that the attempt is on. No
// firewall can keep a cell out of its own memory.
pub fn Bank.allocate(edit self, attempt: u32, index: u32, hosts: Mask) -> u32 {
  require not @free.is_empty()
  claim result < @frames.size and (old @frames)[result].holder is :free
  claim @frames == (old @frames).with_item_at(result, Frame {
    holder: :owned(attempt, index),
    word: 0,
    writers: hosts.plus(@cell),
  })

  number = @free.pop() else panic("the free list isn't empty")
  @frames[number] = Frame { holder: :owned(attempt, index), word: 0, writers: hosts.plus(@cell) }
  number
}

pub fn Bank.release(edit self, number: u32) {
  require number < @frames.size, @frames[number].holder is :owned(_, _)
  claim @frames == (old @frames).with_item_at(number, blank(@cell))

  @frames[number] = blank(@cell)
  @free.push(number)
}

// Returns false if the firewall dropped the write.
pub fn Bank.write(edit self, writer: Cell, number: u32, word: Word) -> Bool {
  require number < @frames.size
  claim result == (old @frames)[number].writers.has(writer)
  claim @frames
    == if result {
      (old @frames).with_item_at(number, Frame { ..(old @frames)[number], word })
    } else {
      old @frames
    }

  if not @frames[number].writers.has(writer) { return false }
  @frames[number].word = word
  true
}

// The cell has failed, and its memory has gone with it.
pub fn Bank.lose(edit self) {
  claim @frames.size == old @frames.size
  claim every frame in @frames { frame.holder is :lost and frame.word == 0 }

  @frames.fill(Frame { holder: :lost, word: 0, writers: Mask.empty() })
  @free.clear()
}
