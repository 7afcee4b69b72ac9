// Takes steps on several cores. The bath is cut into bands of whole rows, and a core usually gets
// the same band each time, so that little but the bands' edges has to pass between their caches.
import parallel
import ./bath { Bath, Shape, cells_per_row, ink_count }
import ./flow { Scratch, Source }
import ./model
import ./strokes

// A smaller band is stirred in less time than it takes to hand it to another core.
const min_band_cells = 3000

// How a bath is cut. Each band but the last has this many rows of characters.
pub data Bands { shape: Shape, rows: Int where it >= 1 }

pub fn Bands.for_cores(shape: Shape, cores: Int) -> Bands {
  require cores >= 1

  count = (shape.width() * shape.height() / min_band_cells).clamp(1, cores)
  Bands { shape, rows: shape.rows.ceil_div(count) }
}

pub fn Bands.count(self) -> Int { @shape.rows.ceil_div(@rows) }

// How many amounts each band but the last has.
pub fn Bands.size(self) -> Int { @rows * cells_per_row * ink_count * @shape.width() }

// A band needs the two rows on each side of it as they were before the step, while other cores are
// overwriting them. So `edges` has a copy of each band's top two rows, and then its bottom two.
pub type Stirrer {
  pub readonly bands: Bands,
  edges: List<i16>,
  next_edges: List<i16>,
  scratch: List<Scratch>,
}

pub fn Stirrer.new(bands: Bands) -> Stirrer {
  size = bands.count() * 2 * edge_size(bands.shape)
  scratch = List.filled(bands.count(), Scratch.new())
  Stirrer { bands, edges: List.filled(size, 0), next_edges: List.filled(size, 0), scratch }
}

fn edge_size(shape: Shape) -> Int { 2 * ink_count * shape.width() }

// Gets ready to stir a bath that isn't as the last step left it.
pub fn Stirrer.take_up(edit self, bath: Bath) {
  require bath.shape == @bands.shape

  for number in 0..@bands.count() {
    band = bath.amounts.chunk_up_to(number, @bands.size())
    copy_edges(band, edit @edges.chunk(number, 2 * edge_size(bath.shape)))
  }
}

// Does what `strokes.stir` does, to the bath that was last written or taken up.
pub fn Stirrer.stir(edit self, edit bath: Bath, seed: u64, step: Int) {
  @stir_bands(none, edit bath, seed, step)
}

// Does the same to a copy of any bath, which it writes over another.
pub fn Stirrer.stir_from(edit self, source: Bath, edit bath: Bath, seed: u64, step: Int) {
  require source.shape == bath.shape

  @stir_bands(source.amounts[..], edit bath, seed, step)
}

fn Stirrer.stir_bands(edit self, source: [i16]?, edit bath: Bath, seed: u64, step: Int) {
  require bath.shape == @bands.shape and step >= 0

  (shape, count, size) = (bath.shape, @bands.count(), @bands.size())
  (edge, band_height) = (edge_size(shape), @bands.rows * cells_per_row)
  motion = strokes.motion_at(shape, seed, step)
  whole_before: ProofOnly<Bath> = proof_only(bath)
  carried: ProofOnly<List<i16>> = proof_only(model.carried(whole_before, motion.flow))
  edges = @edges[..]
  edit next_edges = @next_edges[..]
  edit scratch = @scratch[..]
  edit amounts = bath.amounts[..]
  parallel.each_index(count, number => {
    edit band = amounts.chunk_up_to(number, size)
    before = if source is some(whole) {
      start = number * size
      above = whole[(start - edge).floor_mod(whole.size)..][..edge]
      below = whole[(start + band.size) % whole.size..][..edge]
      Source { above, rows: whole[start..][..band.size], below }
    } else {
      above = edges.chunk((2 * number - 1).floor_mod(2 * count), edge)
      Source { above, rows: none, below: edges.chunk((2 * number + 2) % (2 * count), edge) }
    }

    flow.carry_band(
      edit band,
      number * band_height,
      before,
      motion.flow,
      edit scratch[number],
      whole_before,
    )
    if motion.disc is some(disc) { disc.lay(edit band, number * band_height, shape, carried) }
    copy_edges(band, edit next_edges.chunk(number, 2 * edge))
  })

  swap(edit @edges, edit @next_edges)
}

fn copy_edges(band: [i16], edit edges: [i16]) {
  size = edges.size / 2
  edges[..size].copy_from(band[..size])
  edges[size..].copy_from(band[band.size - size..])
}
