// Runs a system twice with only hidden data or actions changed, and reports any difference that's
// visible to a viewer who shouldn't be able to tell.

pub module

part system, errors, variations, run, compare, pairs, search, leak, steps, matches, report
part describe, search_proof, pairs_proof, steps_proof, terms, pair_terms, promises
