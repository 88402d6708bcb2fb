// Things that happen in the shoal, for the journal and the picture to tell of.
import ../rules/ids { FishId, LumpId }
import ../rules/inspection { Inspection }

pub type Event = hung_back(FishId) | concluded(LumpId, Inspection)
