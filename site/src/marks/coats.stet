// The color that's been poured on each part of the buffalo. A part that has none is bare.
import ../animal/parts { Part }
import ./stroke { Crayon }

pub type Coats = Map<Part, Crayon>
