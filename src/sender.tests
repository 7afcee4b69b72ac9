import system { FsError }
import tasks

// Keeps each write, and refuses the one that would go past its `room`.
locked type FakeTerminal { room: Size = 1000, writes: List<Text> = [] }

FakeTerminal is Stdout {
  fn write(edit self, _data: [u8]) { panic("the sender doesn't buffer") }

  fn flush(edit self) -> Stdout.flush { :done }

  fn write_unbuffered(edit self, data: [u8], _more_ms: Int) -> Stdout.write_unbuffered {
    if @writes.size == @room { return :failed(:closed) }
    @writes.push(data.utf8_lossy())
    :done
  }
}

with Pictures = Shelf.new(), Notices = new_queue<Notice>(), Receipts = new_queue<Receipt>()

// Without color, these are one character for each of the number's digits in base five.
fn numbered(number: Int) -> Picture {
  glyphs = [number / 25, number / 5 % 5, number % 5].map(digit => u16(digit))
  Picture { columns: 3, rows: 1, glyphs }
}

fn update_for(number: Int) -> Update { Update { clears: true, status: "frame {number}" } }

// What's written for a picture when nothing else is waiting, and no thread is used.
fn expected_write(number: Int) -> Text {
  var painter = Painter.new(none), painted = List<u8>()
  painter.reset(3, 1)
  painter.paint(numbered(number), edit painted)
  "{begin_frame}{clear_screen}{painted.utf8_lossy()}frame {number}{end_frame}"
}

test "however the threads take turns, each picture is written once, in order and with its caption"
    with Stdout = FakeTerminal {} {
  backlog = each(0, 1, most_unsent)
  simulate(only: [], () => with_sender(none, (take to_terminal) => {
    for number in 0..40 {
      to_terminal.send(numbered(number), update_for(number), backlog)
      expect number + 1 - Stdout.writes.size <= backlog
    }

    to_terminal.flush()
    expect Stdout.writes.size == 40
  }))

  expect Stdout.writes == List.filled_by(40, expected_write)
}

// Outside a simulation, the writing thread only gets a turn when the sender waits.
test "the sender gets 32 pictures ahead before it waits" with Stdout = FakeTerminal {} {
  with_sender(none, (take to_terminal) => {
    for number in 0..33 {
      expect Stdout.writes.is_empty()
      to_terminal.send(numbered(number), update_for(number), most_unsent)
    }

    expect not Stdout.writes.is_empty()
    to_terminal.flush()
  })

  expect Stdout.writes == List.filled_by(33, expected_write)
}

test "a write that fails is reported, and nothing is written after it"
    with Stdout = FakeTerminal { room: 3 } {
  backlog = each(0, 1, most_unsent)
  expect simulate(only: [], () => with_sender(none, (take to_terminal) => {
    for number in 0..40 {
      to_terminal.send(numbered(number), update_for(number), backlog)
    }

    to_terminal.flush()
  })) fails io.Error { reason: :closed, .. }

  expect Stdout.writes == List.filled_by(3, expected_write)
  expect Stdout.write_unbuffered.calls.size == 4
}

test "a sender with no thread writes them itself" with Stdout = FakeTerminal {} {
  var to_terminal = Sender { own_writer: Writer.new(none) }
  for number in 0..3 {
    to_terminal.send(numbered(number), update_for(number), most_unsent)
  }

  expect Stdout.writes == List.filled_by(3, expected_write)
}
