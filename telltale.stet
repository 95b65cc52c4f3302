// Runs a system twice with only hidden data changed, and reports any difference that's visible to a
// viewer who shouldn't be able to tell.

pub module

part system, errors, run, compare, search, search_proof, leak, matches, report, describe
part terms, pair_terms, promises
