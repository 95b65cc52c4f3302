// Runs a system twice with only hidden data or actions changed, and reports any difference that's
// visible to a viewer who shouldn't be able to tell.

pub module

part system, errors, responses, variations, run, compare, pairs, search, leak, steps, matches
part report, describe, search_proof, pairs_proof, steps_proof, terms, pair_terms, promises
