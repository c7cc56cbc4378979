# Sky Mosaic Gap Filler
Plans the telescope pointings that bring a patch of sky to even depth. SPEC.md describes it.
