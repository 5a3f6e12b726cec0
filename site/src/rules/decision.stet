// An engineer's decision, as it's saved with each dent that it names.
import json { Json }
import time

pub type Name = Text where not it.is_blank(), "Enter a name or a stamp."

pub data Signature { engineer: Name, date: time.Date, note: Text = "" }
pub Signature is Json

pub type Ruling = repair
pub Ruling is Json

pub data Decision { signature: Signature, ruling: Ruling }
pub Decision is Json
