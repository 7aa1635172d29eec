// The spec's terms, for claims, with a part for each subject. They're worded apart from the code
// that they check, so that a slip there can't change them too.
part terms/visits
part terms/holds
part terms/steps
part terms/ovens
part terms/admission
part terms/lapses
part terms/stops

import ./board { Board, Instruction, Permit, Report, Scan, Work }
import ./holds { Hold }
import ./refusal { Refusal }
import ./route { Repair, Route, Step }
import ./word { Word }
