// Paints pictures and writes them to the terminal, on a thread of its own. A terminal only buffers
// part of a frame, so otherwise no stirring could be done while it read the rest.
import cores
import io
import queue { Queue, Request, Response }
import ./painter { Painter }
import ./palette { Palette }
import ./picture { Picture }

// On the way back, frames come in bursts between long runs of steps, and a backlog keeps the
// terminal busy through those. A picture is a fortieth of a grid, so this many are less than one.
pub const most_unsent = 32

// A terminal that knows these shows the bytes between them all at once.
const begin_frame = "\x1b[?2026h\x1b[?25l"
const end_frame = "\x1b[?2026l"
const clear_screen = "\x1b[2J"

// What's sent with a picture. `status` is written as it is, after it.
pub data Update { clears: Bool, status: Text }

pub type Backlog = Size where it <= most_unsent

// A picture stays with its update, so it can't be sent with another's caption.
pub data Shelved { picture: Picture, update: Update }

// The pictures that are waiting, in order. They're copied in and out of buffers that stay here,
// since lists that passed between the threads left several megabytes in their heaps.
pub type Shelf { pub readonly waiting: Deque<Shelved>, spare: List<Picture> }
  // It has buffers for the backlog and the picture that's about to be written, and never more.
  claim @waiting.size + @spare.size <= most_unsent + 1

pub fn Shelf.new() -> Shelf {
  claim result.waiting.size == 0

  Shelf { waiting: Deque(), spare: [] }
}

pub fn Shelf.add(edit self, picture: Picture, take update: Update) {
  require @waiting.size <= most_unsent
  claim @waiting.items() == (old @waiting).items() + [Shelved { picture, update }]

  var buffer = @spare.pop() else Picture.empty()
  buffer.overwrite(picture)
  @waiting.push_back(Shelved { picture: buffer, update })
}

pub fn Shelf.take_oldest(edit self, edit picture: Picture) -> Update {
  claim (old @waiting).items() == [Shelved { picture, update: result }] + @waiting.items()

  oldest = @waiting.pop_front() else panic("a picture is shelved before its notice is sent")
  picture.overwrite(oldest.picture)
  @spare.push(take oldest.picture)
  take oldest.update
}

// Tells the writing thread that there's one more picture on the shelf.
pub data Notice {}

// Each picture gets a receipt, which has the reason if it couldn't be written.
pub type Receipt = written | failed(io.Error)

pub locked port Pictures = Shelf { add, take_oldest }
pub locked port Notices = Queue<Notice> { handle }
pub locked port Receipts = Queue<Receipt> { handle }
locked port Writers = cores.Crew<Palette?>

pub fn new_queue<T>() -> Queue<T> { Queue<T>.new(most_unsent + 1) }

fn notices(take request: Request<Notice>) -> Response<Notice> { Notices.handle(request) }
fn receipts(take request: Request<Receipt>) -> Response<Receipt> { Receipts.handle(request) }

// If the system refuses a thread, the sender has the writer itself.
pub type Sender { own_writer: Writer?, pub readonly unsent: Size = 0 }

// Calls `body`, and returns once all that it sent has been written or given up on.
pub fn with_sender<R: Copy + Owned, E: Copy>(
  palette: Palette?,
  body: concurrent fn(take Sender) -> R fails E,
) -> R {
  with Writers = cores.Crew<Palette?>.new(1) {
    cores.with_threads(Writers, () => {
      result =
        body(Sender { own_writer: if Writers.start(palette) { none } else { Writer.new(palette) } })
      queue.close(notices)
      result
    }, write_updates)
  }
}

fn write_updates(take palette: Palette?) {
  // Each picture that it takes is written once, with its own update, before it takes another.
  claim before Pictures.take_oldest(_) {
    Writer.write.calls.size == Pictures.take_oldest.calls.size
  }

  claim before Writer.write(_, picture, update) {
    Writer.write.calls.size + 1 == Pictures.take_oldest.calls.size
      and last Pictures.take_oldest(taken) returned own
      and taken == picture
      and own == update
  }

  // A receipt is only for a picture that it has taken and tried to write, and says how that went.
  claim before send_receipt(receipt) {
    send_receipt.calls.size + 1 == Writer.write.calls.size
      and last Writer.write returned outcome
      and identical(outcome, receipt)
  }

  var writer = Writer.new(palette), picture = Picture.empty()
  while queue.pop(notices) is :ok(_) {
    update = Pictures.take_oldest(edit picture)
    receipt = writer.write(picture, update)
    if not send_receipt(receipt) or receipt is :failed(_) { return }
  }
}

fn send_receipt(take receipt: Receipt) -> Bool { queue.put(receipts, receipt) }

// The task was canceled, as it is by a signal.
pub type Canceled {}

// If that leaves more than `backlog` pictures unsent, it waits for some to go.
pub fn Sender.send(edit self, picture: Picture, take update: Update, backlog: Backlog) {
  proved require @unsent <= most_unsent

  // It passes on just this picture and this update, once.
  claim before Pictures.add(shelved, own) { shelved == picture and own == update }
  claim before Writer.write(_, written, own) { written == picture and own == update }
  claim if succeeds { Pictures.add.calls.size + Writer.write.calls.size == 1 }
  claim if succeeds { send_notice.calls.size == Pictures.add.calls.size }
  claim before send_notice() { Pictures.add returned _ }

  // It counts those that have no receipt yet, and doesn't go on with more than 32.
  claim if succeeds {
    @unsent == old @unsent + Pictures.add.calls.size - take_receipt.calls.size
  }

  claim if succeeds { @unsent <= 32 }

  if edit @own_writer is some(writer) { return check(writer.write(picture, update)) }
  Pictures.add(picture, update)
  send_notice()
  @unsent += 1
  @wait_for(backlog)
}

// Waits until every picture has been written.
pub fn Sender.flush(edit self) {
  claim if succeeds { @unsent == 0 and take_receipt.calls.size == old @unsent }

  @wait_for(0)
}

fn Sender.wait_for(edit self, backlog: Size) {
  claim if succeeds {
    @unsent == min(old @unsent, backlog) and take_receipt.calls.size == old @unsent - @unsent
  }

  claim if succeeds { take_receipt never failed }

  while @unsent > backlog {
    take_receipt()
    @unsent -= 1
  }
}

fn send_notice() {
  claim if succeeds {
    queue.put.calls.size == 1 and queue.put<Notice> returned true
  }

  if not queue.put(notices, Notice {}) { fail Canceled {} }
}

// It fails unless the oldest unsent picture gets written.
fn take_receipt() {
  claim if succeeds {
    queue.pop.calls.size == 1 and queue.pop<Receipt> returned :ok(:written)
  }

  :ok(receipt) = queue.pop(receipts) else fail Canceled {}
  check(receipt)
}

fn check(receipt: Receipt) {
  match receipt {
    :written => {}
    :failed(error) => if error.reason is :canceled { fail Canceled {} } else { fail error }
  }
}

type Writer { painter: Painter, output: List<u8> = [] }

fn Writer.new(palette: Palette?) -> Writer { Writer { painter: Painter.new(palette) } }

fn Writer.write(edit self, picture: Picture, update: Update) -> Receipt {
  claim io.write_stdout.calls.size == 1 and (result is :written) == (io.write_stdout returned _)

  @output.clear()
  @output.extend(begin_frame)
  if update.clears {
    @output.extend(clear_screen)
    @painter.reset(picture.columns, picture.rows)
  }

  @painter.paint(picture, edit @output)
  @output.extend(update.status)
  @output.extend(end_frame)
  io.write_stdout(@output) catch e { return :failed(e) }
  :written
}
