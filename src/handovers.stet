// The reply to an approval or a take-down, which says when each screen's new loop starts.
import json { Json }

pub data HandoverReply is Json { screens: List<Handover> }
pub data Handover { id: Text, takes_effect: Moment }
