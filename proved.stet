// The package's promises from the robot's side, which compare several calls or rule out a harm.
// What one call does is claimed on its own function.
//
//   proved/decoding.stet   no obstacle or blind beam is missed
//   proved/moving.stet     the robot only moves with room, and eases on time
//   proved/repeats.stet    what frames that share a time can and can't do
//   proved/batch.stet      scaffolding for the last two, with no promise of its own
//
// A promise takes one of these forms, by what it has to do:
// - It's a `proof fn` if its claim can make the calls itself.
// - A claim can't loop or edit a monitor, so a promise about a run of frames is an ordinary
//   function that gives them. It claims something of the verdicts that it returns, or it returns a
//   `Bool` that says whether the promise held, and claims that this is always true.
// - That's a `ProofOnly<Bool>` if only a proof can tell, as it is when two monitors have to be
//   identical, down to the history that only proofs keep.

import ./proved/decoding
import ./proved/moving
import ./proved/repeats
