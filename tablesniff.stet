// Reads a delimited file that arrives in chunks, without being told its separator or quoting.

import ./dialects
import ./sampler { Sampler }
import ./splitter { Splitter }
import ./syntax { Syntax }

pub type Options = sampler.Options
pub type Dialect = dialects.Dialect
pub type Item = splitter.Item

// A chunk was pushed after `finish`.
pub type Misuse = already_finished

type Stage = sampling(Sampler) | streaming(Dialect, Splitter)

// Reads one file. Push each chunk, and call `finish` after the last. After each of those calls,
// call `advance` and `item` for as long as `advance` returns true.
pub type Reader { stage: Stage }

export fn default_options() -> Options { Options {} }

export fn Reader.new(options: Options) -> Reader { Reader { stage: :sampling(Sampler(options)) } }

// Copies in the file's next bytes, of which there may be any number.
export fn Reader.push(edit self, chunk: [u8]) fails Misuse {
  match edit @stage {
    :sampling(sampler) => {
      dialect = sampler.push(chunk) else return
      @stage = start_streaming(edit sampler, dialect)
    }
    :streaming(_, splitter) => {
      if splitter.is_finished { fail :already_finished }
      splitter.push(chunk)
    }
  }
}

// Says that the file has ended. Calling it again does nothing.
export fn Reader.finish(edit self) {
  if edit @stage is :sampling(sampler) { @stage = start_streaming(edit sampler, sampler.finish()) }
  if edit @stage is :streaming(_, splitter) { splitter.finish() }
}

fn start_streaming(edit sampler: Sampler, dialect: Dialect) -> Stage {
  rules = Syntax {
    separator: dialect.separator,
    quoting: dialect.quoting,
    max_field_size: sampler.options.max_field_size,
  }

  :streaming(dialect, Splitter(rules, dialect.columns, sampler.take_bytes()))
}

// Returns none until the sample is complete or the file has ended. After that it never changes.
export fn Reader.dialect(self) -> Dialect? {
  if @stage is :streaming(dialect, _) { dialect } else { none }
}

// Moves to the next record or rejected stretch. Returns false if that takes more input, or, after
// `finish`, if the whole file has been delivered.
export fn Reader.advance(edit self) -> Bool {
  if edit @stage is :streaming(_, splitter) { splitter.advance() } else { false }
}

// Returns what the latest `advance` moved to, or none if it returned false.
export fn Reader.item(self) -> Item? {
  if @stage is :streaming(_, splitter) { splitter.item() } else { none }
}
