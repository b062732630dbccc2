// What the visitor has earned, which is all that outlasts a reload.
import json { Json }
import ./experiments { Experiment }
import ./scorecard { Answer }

// Her score and the kinds that she has named both follow from her answers, so they can't disagree.
// It has no trail's id, since the next chamber gives the same ids to other trails.
pub data Progress { answers: List<Answer>, done: List<Experiment> }
pub Progress is Json

pub const nothing = Progress { answers: [], done: [] }

pub proof fn reads_back(earned: Progress) {
  claim if json.encode(earned) returns text { json.spells(text, earned) }
}
