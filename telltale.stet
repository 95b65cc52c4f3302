// Runs a system twice with only hidden data or actions changed, and reports any difference that's
// visible to a viewer who shouldn't be able to tell.
//
// Each of these words means one thing throughout:
// - A data change alters the starting world. It's a `Change`, and `changes` is a list of them.
// - A variation leaves out or replaces an action. "Vary" and "varied" are only said of those.
// - A hidden change is either one. A pair may have both kinds, and `max_changes` counts both.
// - One is offered, or on offer, if the System lists it, in `hidden_changes` or in `variations`.

pub module

// The code.
part system, errors, standard_server, variations, run, compare, pairs, search, leak, steps, matches
part report, describe

// What's claimed of it. terms/findings.stet has the main promise.
part terms/findings, terms/runs, terms/comparisons, terms/offers, terms/endings, terms/leaks
part promises

// Why the claims hold.
part search_proof, pairs_proof, steps_proof
