// Reads a delimited file that arrives in chunks, without being told its separator or quoting.

import ./syntax

pub type Separator = syntax.Separator
pub type Quoting = syntax.Quoting
