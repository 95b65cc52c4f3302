# telltale
Runs a system twice with only hidden data changed, and reports any difference visible to a viewer who shouldn't be able to tell.
