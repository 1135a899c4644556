// The two suspects that can be put on trial, and the kind of route that shows each.
import json { Json }
import ./trio { Kind }

pub table Shape | label: Str   | noun: Str    | twin: Kind {
  crossings     | "Crossings"  | "crossings"  | :tangled
  leaps         | "Long leaps" | "long leaps" | :leaping
}

pub Shape is Json
