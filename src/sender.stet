// Paints pictures and writes them to the terminal, on a thread of its own. A terminal only buffers
// part of a frame, so otherwise no stirring could be done while it read the rest.
import cores
import io
import queue { Queue, Request, Response }
import ./painter { Painter }
import ./palette { Palette }
import ./picture { Picture }

// On the way back, frames come in bursts between long runs of steps, and a backlog keeps the
// terminal busy through those. A picture is a fortieth of a grid, so this many are less than one.
pub const most_unsent = 32

// A terminal that knows these shows the bytes between them all at once.
const begin_frame = "\x1b[?2026h\x1b[?25l"
const end_frame = "\x1b[?2026l"
const clear_screen = "\x1b[2J"

// What's sent with a picture. `status` is written as it is, after it.
pub data Update { clears: Bool, status: Text }

// The pictures that are waiting, in order. They're copied in and out of buffers that stay here,
// since lists that passed between the threads left several megabytes in their heaps.
pub type Shelf { waiting: Deque<Picture>, spare: List<Picture> }

pub fn Shelf.new() -> Shelf { Shelf { waiting: Deque(), spare: [] } }

pub fn Shelf.add(edit self, picture: Picture) {
  var buffer = @spare.pop() else Picture.empty()
  buffer.overwrite(picture)
  @waiting.push_back(buffer)
}

pub fn Shelf.take_oldest(edit self, edit picture: Picture) {
  buffer = @waiting.pop_front() else panic("a picture is shelved before its update is sent")
  picture.overwrite(buffer)
  @spare.push(buffer)
}

// Each update gets a receipt, which has the reason if it couldn't be written.
pub type Receipt = written | failed(io.Error)

pub locked port Pictures = Shelf { add, take_oldest }
pub locked port Updates = Queue<Update> { handle }
pub locked port Receipts = Queue<Receipt> { handle }
locked port Writers = cores.Crew<Palette?>

pub fn new_queue<T>() -> Queue<T> { Queue<T>.new(most_unsent + 1) }

fn updates(take request: Request<Update>) -> Response<Update> { Updates.handle(request) }
fn receipts(take request: Request<Receipt>) -> Response<Receipt> { Receipts.handle(request) }

// If the system refuses a thread, the sender has the writer itself.
pub type Sender { own_writer: Writer?, unsent: Size = 0 }

// Calls `body`, and returns once all that it sent has been written or given up on.
pub fn with_sender<R: Copy + Owned, E: Copy>(
  palette: Palette?,
  body: concurrent fn(take Sender) -> R fails E,
) -> R {
  with Writers = cores.Crew<Palette?>.new(1) {
    cores.with_threads(Writers, () => {
      result =
        body(Sender { own_writer: if Writers.start(palette) { none } else { Writer.new(palette) } })
      queue.close(updates)
      result
    }, write_updates)
  }
}

fn write_updates(take palette: Palette?) {
  var writer = Writer.new(palette), picture = Picture.empty()
  while queue.pop(updates) is :ok(update) {
    Pictures.take_oldest(edit picture)
    receipt = writer.write(picture, update)
    if not queue.put(receipts, receipt) or receipt is :failed(_) { return }
  }
}

// The task was canceled, as it is by a signal.
pub type Canceled {}

// If that leaves more than `backlog` updates unsent, it waits for some to go.
pub fn Sender.send(edit self, picture: Picture, take update: Update, backlog: Size) {
  require backlog <= most_unsent

  if edit @own_writer is some(writer) { return check(writer.write(picture, update)) }
  Pictures.add(picture)
  if not queue.put(updates, update) { fail Canceled {} }
  @unsent += 1
  @wait_for(backlog)
}

pub fn Sender.flush(edit self) { @wait_for(0) }

fn Sender.wait_for(edit self, backlog: Size) {
  while @unsent > backlog {
    :ok(receipt) = queue.pop(receipts) else fail Canceled {}
    check(receipt)
    @unsent -= 1
  }
}

fn check(receipt: Receipt) {
  match receipt {
    :written => {}
    :failed(error) => if error.reason is :canceled { fail Canceled {} } else { fail error }
  }
}

type Writer { painter: Painter, output: List<u8> = [] }

fn Writer.new(palette: Palette?) -> Writer { Writer { painter: Painter.new(palette) } }

fn Writer.write(edit self, picture: Picture, update: Update) -> Receipt {
  @output.clear()
  @output.extend(begin_frame)
  if update.clears {
    @output.extend(clear_screen)
    @painter.reset(picture.columns, picture.rows)
  }

  @painter.paint(picture, edit @output)
  @output.extend(update.status)
  @output.extend(end_frame)
  io.write_stdout(@output) catch e { return :failed(e) }
  :written
}
