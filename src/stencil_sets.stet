// The stencils that have been cut for one log, and whether it's worth cutting another.
import masks
import ./shapes
import ./stencils { Stencil, window }

// Cutting a stencil takes about as long as reading a dozen lines without one. It's paid for with
// lines that have been read, so a log that has no recurring shapes is only a little slower.
const price = 100
const max_savings = 100 * price

// These only bound the memory and the search. A line that has no stencil is read without one.
const max_stencils = 512
const max_alike = 16

pub type StencilSet {
  pub readonly stencils: List<Stencil> = [],
  by_outline: Map<u64, List<Int>> = Map(),
  savings: Int = 2 * price,
}

pub fn StencilSet.new() -> StencilSet { StencilSet {} }

// The positions of the stencils that may fit a line with this outline.
pub fn StencilSet.candidates(self, outline: u64) -> [Int] { @by_outline.get(outline) else [] }

pub fn StencilSet.earn(edit self, lines: Int) { @savings = min(@savings + lines, max_savings) }

// Adds the stencil that `cut` makes, if that's worth it. Any others may go, to make room.
pub fn StencilSet.offer(edit self, outline: u64, cut: fn() -> Stencil) {
  if @savings < price { return }
  @savings -= price
  if @stencils.size == max_stencils {
    @stencils.clear()
    @by_outline.clear()
  }

  edit alike = @by_outline.get_or_insert(outline, [])
  if alike.size == max_alike { alike.remove(0) }
  alike.push(@stencils.size)
  @stencils.push(cut())
}

// Returns the size of the text's first line, and a hash of where it has letters and digits. The
// text has `size` bytes and a window to spare.
pub simd fn outline_of(text: [u8], size: Size) -> (Size, u64) {
  var outline: u64 = 0
  for at in 0..size by window {
    block = text[at..][..window]
    endings = masks.bitmask_x64(k => block[k] == '\n')
    words = masks.bitmask_x64(k => (block[k] -% '0' < 10) | (shapes.letter_number(block[k]) < 26))
    if endings != 0 {
      last = endings & ~(endings - 1)
      return (
        min(at + masks.first_set_bit(endings) + 1, size),
        outline ^ last ^ (words & (last - 1)),
      )
    }

    outline = (outline ^ words ^ 1) *% 0x9e37_79b9_7f4a_7c15
  }

  (size, outline)
}
