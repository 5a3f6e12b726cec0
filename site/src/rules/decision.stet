// An engineer's decision, as it's saved with each dent that it names.
import json { Json }
import time
import ./limits { Depth }
import ./outline { Outline }
import ./verdict { Rule }

pub type Name = Text where not it.is_blank(), "Enter a name or a stamp."

pub data Signature { engineer: Name, date: time.Date, note: Text = "" }
pub Signature is Json

// A limit on depth is in hundredths of a millimeter.
pub data Breach { rule: Rule, limit: Int }
pub Breach is Json

pub data Patch { number: Int, outline: Outline }
pub Patch is Json

// The numbers of a group's dents, the limits that it breaks and the repairs that are too near it.
pub data Basis { dents: List<Int>, breaches: List<Breach>, repairs: List<Patch> }
pub Basis is Json

// What the engineer saw. Each dent keeps just its own outline and depth, since a copy of the whole
// group for each would be too large to save.
pub data Acceptance { outline: Outline, depth: Depth, basis: Basis }
pub Acceptance is Json

// Says that a dent was repaired, and by the patch with which number.
pub data Mark { patch: Int, date: time.Date }
pub Mark is Json

pub type Ruling = accept(Acceptance) | repair(Mark?)
pub Ruling is Json

pub fn Ruling.label(self) -> Text {
  if self is :accept(_) { "Accept as is" } else { "Repair required" }
}

pub data Decision { signature: Signature, ruling: Ruling }
pub Decision is Json
