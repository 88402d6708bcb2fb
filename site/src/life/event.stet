// Things that happen in the shoal, for the journal and the picture to tell of.
import shading { Vec2 }
import ../rules/ids { FishId, LumpId }
import ../rules/inspection { Inspection, Verdict }

pub type Event =
  | hung_back(FishId)
  | concluded(LumpId, Inspection)
  | learned(watcher: FishId, reactor: FishId, verdict: Verdict)
  | bit(FishId, Vec2)
  | ate_crumb(FishId, Vec2)
  | caught(victim: FishId, killer: LumpId)
  | joined(FishId)
