// Holds a file's opening bytes until they settle its dialect and its header.

import ./dialects { Layout, choose, empty_dialect }
import ./grammar
import ./options { Options }
import ./samples { Ending }

// The dialect is chosen from a window on the file's opening. If that cuts one of the sample's rows
// short, the window doubles. Its sizes come from the options alone, and never from the chunks'.
pub type Sampler { pub readonly options: Options, pub readonly bytes: List<u8>, window: Size }
  claim 2 <= @window <= largest_window(@options)

  // The smaller windows have been tried, and settled nothing.
  claim every file: [u8] {
    if @bytes.is_prefix_of(file) { settle(file, @window, @options) == layout_of(file, @options) }
  }

// The layout of a whole file. It isn't given any chunks, so it can't depend on them.
pub spec fn layout_of(file: [u8], options: Options) -> Layout? {
  settle(file, 2 * options.sample_size, options)
}

spec fn settle(file: [u8], window: Int, options: Options) -> Layout? {
  decreases file.size - window

  if file.size > 1 << 48 { return none }  // No list in a running program is this long.
  if not 0 < window <= file.size { return choose(file, :end_of_file, options) }
  if window >= largest_window(options) { return choose(file[..window], :cut_off, options) }
  choose(file[..window], :open, options)
    else settle(file, min(2 * window, largest_window(options)), options)
}

pub spec fn Sampler.is_waiting(self) -> Bool { @bytes.size < @window }

pub fn Sampler.new(options: Options) -> Sampler {
  Sampler { options, bytes: [], window: 2 * options.sample_size }
}

// Returns the layout, once enough bytes have arrived.
pub fn Sampler.push(edit self, chunk: [u8]) -> Layout? {
  claim @bytes == old @bytes + chunk and @options == old @options
  claim if result is some(layout) { layout.suits(@bytes, false, @options) }
  claim if result is none { @is_waiting() } else { @bytes.size >= 2 }
  claim if result is not none and grammar.is_utf16(@bytes) { result?.dialect == empty_dialect }
  claim every file: [u8] {
    if result is not none and @bytes.is_prefix_of(file) { result == layout_of(file, @options) }
  }

  claim terminates

  @bytes.extend(chunk)
  while @window <= @bytes.size {
    // A window that settles nothing leaves the answer to the next one.
    invariant every file: [u8] {
      if @bytes.is_prefix_of(file) { settle(file, @window, @options) == layout_of(file, @options) }
    }

    decreases largest_window(@options) - @window

    ending: Ending = if @window == largest_window(@options) { :cut_off } else { :open }
    if choose(@bytes[..@window], ending, @options) is some(layout) { return layout }

    @window = min(2 * @window, largest_window(@options))
  }

  none
}

// Returns the layout of a file that has ended inside the window.
pub fn Sampler.finish(self) -> Layout {
  proved require @is_waiting()
  claim result == layout_of(@bytes, @options)
  claim result.suits(@bytes, true, @options)
  claim if grammar.is_utf16(@bytes) { result.dialect == empty_dialect }

  choose(@bytes, :end_of_file, @options) else panic("every row ends where its file does")
}

// Gives up the bytes that it holds, and starts again.
pub fn Sampler.take_bytes(edit self) -> List<u8> {
  @window = 2 * @options.sample_size
  @bytes.take()
}

// This is enough to judge every quote that opens in the sample. A row that's still going is cut
// short here.
fn largest_window(options: Options) -> Size { 2 * options.sample_size + options.max_field_size + 1 }
